#!/bin/sh
# Runs the built program, $PROGRAM, on real files. It starts in an empty folder.
set -eu

mkdir books downloads elsewhere
printf 'client,email\nAnn,ann@a.example\nBob,bob@b.example\n' > books/clients.csv
printf 'site,client,needs\na.example,Ann,web\nb.example,Bob,web\n' > books/sites.csv
printf 'service,kind,provider,paid_by,price,months\nweb,hosting,Host,me,100.01,12\n' > books/services.csv
printf 'Plan,Expires\r\nweb,2027-01-20\r\n' > downloads/first.csv

expect_output() {
  expected=$1
  shift
  "$PROGRAM" "$@" > output
  grep -qF -- "$expected" output || { echo "$*: expected '$expected', but got:"; cat output; exit 1; }
}

# The folder and the export may each be anywhere.
cd elsewhere
expect_output 'web: now tracked' --dir ../books import host ../downloads/first.csv
cd ../books
expect_output 'web: unchanged' import host ../downloads/first.csv
expect_output '2027-01-20    14' --today 2027-01-06 status

# Today is the local date. These two zones are a whole day apart.
days_left() { TZ=$1 "$PROGRAM" status | awk '$1 == "web" { print $5 }'; }
[ $(( $(days_left WEST12) - $(days_left EAST-12) )) = 1 ]
