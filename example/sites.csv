site,client,needs
acmebakery.example,Acme Bakery,acme-domain; studio-hosting
shop.acmebakery.example,Acme Bakery,acme-domain; shop-plugin
birchdental.example,Birch Dental,birch-domain; studio-hosting
cedaryoga.example,Cedar Yoga,cedar-domain; studio-hosting
