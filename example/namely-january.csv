Domain Name,Auto-renew,Expiration Date
acmebakery.example,off,"Jan 30, 2027"
birchdental.example,off,"Jan 12, 2027"
cedaryoga.example,on,"Aug 15, 2027"
