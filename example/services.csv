service,kind,provider,listed_as,paid_by,price,months,needs
acme-domain,domain,Namely,acmebakery.example,Acme Bakery,14.00,12,
birch-domain,domain,Namely,birchdental.example,Birch Dental,14.00,12,
cedar-domain,domain,Namely,cedaryoga.example,me,16.50,12,
studio-hosting,hosting,Hostwell,VPS 2,me,250.00,12,panel-license
panel-license,license,Hostwell,Control panel,me,10.00,1,
shop-plugin,license,Cartworks,,Acme Bakery,79.00,12,studio-hosting
