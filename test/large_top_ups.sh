#!/bin/sh
# Finishes an appeal of 20,000 gifts, each of which tops up a roof that's 100.00 short in each
# account. Each donor moves up to that much, whatever the others do, and nothing waits.
set -eu

awk 'BEGIN { print "purpose,roof,100"; print "purpose,kitchen,canceled"
  print "wording,card,kitchen,ask"; print "bill,roof,200,2027-06-01"
  print "closed,2026-12-31"; print "finished,2027-12-31"
  for (i = 0; i < 10000; i++) {
    print "gift,G" i ",D" i ",150,card,2026-03-01"; print "reply,D" i ",G" i ",topup,roof"
    print "gift,L" i ",D" i ",130,card,2027-03-01"; print "reply,D" i ",L" i ",topup,roof"
  } }' | "$PROGRAM" > topped
test "$(grep -cE '^G[0-9]+ +D[0-9]+ +150.00 +0.00 +50.00 +100.00 +0.00$' topped)" -eq 10000
test "$(grep -cE '^L[0-9]+ +D[0-9]+ +130.00 +0.00 +30.00 +100.00 +0.00$' topped)" -eq 10000
