#!/bin/sh
# Runs each command on 3,000 sites, a hundred times what the spec speaks of. They all share a host.
set -eu

awk 'BEGIN {
  print "client,email" > "clients.csv"
  print "site,client,needs" > "sites.csv"
  print "service,kind,provider,paid_by,price,months,needs" > "services.csv"
  print "host,hosting,P,me,1000.01,12," > "services.csv"
  print "name,expires\nhost,2027-01-10" > "first.csv"
  print "name,expires,price\nhost,2028-01-10," > "second.csv"
  for (n = 0; n < 3000; n++) {
    client = "client" int(n / 3)
    if (n % 3 == 0) print client "," client "@example.com" > "clients.csv"
    print "site" n "," client ",domain" n ";plugin" n > "sites.csv"
    print "domain" n ",domain,P," client ",12,12," > "services.csv"
    print "plugin" n ",license,P,me,10,12,host" > "services.csv"
    print "domain" n ",2027-01-20\nplugin" n ",2027-01-25" > "first.csv"
    print "domain" n ",2028-01-20,12\nplugin" n ",2028-01-25,10" > "second.csv"
  }
}'

run() { "$PROGRAM" --today 2027-01-06 "$@" > output; }
import_all() { for kind in domain hosting license; do run import P "$@" --kind $kind; done; }
start=$(date +%s)

import_all first.csv
run status
[ "$(wc -l < output)" -eq 6002 ]
run impact host
grep -q 'take down 3,*000 sites' output
run draft
[ "$(grep -c '^To: ' output)" -eq 1001 ]
run sent
[ "$(wc -l < output)" -eq 6001 ]
run draft
grep -qx 'No reminders are due.' output
run answered domain7
import_all second.csv --price-column price
run owed
grep -qx 'Total to charge back: 31000.01' output
run statement client0
grep -qx '  Needed by: site0, site1, site2' output
grep -qx 'Total due: 31.01' output
run charged client0
grep -qx 'Charged back to client0: 31.01' output
run charged client0 --undo
grep -qx 'Owed again by client0: 31.01' output
run charged client1
run cost host 0
[ "$(wc -l < output)" -eq 1001 ]
run owed
grep -qx 'client1: -1.00' output
run cost domain7 15
grep -qx '  client2: 15.00' output
run history host
run retract plugin9
run record plugin9 2028-01-25 --paid 11

# The longest statement is for a client who has every site.
mkdir sole && cp clients.csv services.csv first.csv second.csv sole
sed '2,$s/,client[0-9]*,/,client0,/' sites.csv > sole/sites.csv
cd sole
import_all first.csv
import_all second.csv
run statement client0
[ "$(grep -c '^  Needed by: ' output)" -eq 3001 ]
grep -qx 'Total due: 31000.01' output

echo "3,000 sites took $(( $(date +%s) - start )) s"
