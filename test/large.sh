#!/bin/sh
# Settles an appeal far larger than a parish's: 10,000 gifts and replies, 1,000 pledges and 500
# bills, spread over a year. Then it checks the totals, and that the order of replies is ignored.
set -eu

awk 'function day(n) { return sprintf("2026-%02d-%02d", n % 336 / 28 + 1, n % 28 + 1) }
BEGIN {
  split("roof ramp kitchen roof;ramp roof;kitchen roof;ramp;kitchen", names, " ")
  print "purpose,roof,900000"; print "purpose,ramp,700000"; print "purpose,kitchen,canceled"
  for (w = 1; w <= 6; w++) print "wording,W" w "," names[w] ",ask"
  for (i = 0; i < 10000; i++)
    printf "gift,G%d,D%d,%d.%02d,W%d,%s\n", i, i, i * 37 % 1000, i % 100, i % 6 + 1, day(i * 11)
  for (i = 0; i < 1000; i++) print "pledge,P" i ",100,W" i % 6 + 1
  for (i = 0; i < 500; i++) print "bill," names[i % 3 + 1] ",2000.01," day(100 + i % 236)
}' > books
awk 'BEGIN { for (i = 0; i < 10000; i++) print "reply,D" i ",," (i % 5 ? "refund" : "transfer,roof") }' \
  > replies

cat books replies | "$PROGRAM" > forward
sort -r replies | cat books - | "$PROGRAM" > backward
cmp forward backward

# In cents: the gifts come to 4,999,950.00 and the bills to 1,000,005.00, and every row adds up.
sed '/^$/q' forward | tr -d ',.' | awk '
  NR > 2 && NF > 0 { if ($(NF-4) != $(NF-3) + $(NF-2) + $(NF-1) + $NF) wrong++; rows++ }
  $1 == "Total" { gifts = $2; spent = $3 }
  END { exit !(wrong == 0 && rows == 10001 && gifts == 499995000 && spent == 100000500) }'

# Close those books, record every refund and transfer, and enter as many gifts and bills again, all
# later. The records have to stand, and the pledges and purposes have to be as they were.
tr -d , < forward | awk '
  /^[A-Z][a-z]/ && !/^Gift / { section = $1 }
  /^G[0-9]/ && section == "Refunds" { print "refunded," $1 "," $3 }
  /^G[0-9]/ && section == "Transfers" { print "transferred," $1 "," $3 "," $4 }' > records
grep -q '^refunded' records
grep -q '^transferred' records
grep -E '^(gift|bill),' books | sed 's/^gift,G/gift,L/; s/,2026-/,2027-/' > later
echo closed,2026-12-31 | cat later books replies records - | "$PROGRAM" > closed

# Closing adds the Paid column, but none of those who pledged has given.
sed -n '/^Pledges/,$p' forward |
  sed -E 's/Released  /&Paid  /; s/^(P[0-9]+ +W[0-9] +[0-9.]+ +[0-9.]+)/\1  0.00/' > before
sed -n '/^Pledges/,$p' closed | head -n "$(wc -l < before)" | cmp before -
test "$(grep -cE '  (paid$|made  )' closed)" -eq "$(wc -l < records)"
test "$(grep -c 'it came after the books were closed$' closed)" -eq 9990  # Ten gifts are of 0.00.
test "$(grep -c '  2027-' closed)" -eq 500

# Finish that appeal, with a final reply from every other donor. Of the rest, those who chose a
# transfer name their later gift too. The first account's lists have to be as they were, and every
# row has to add up. Gifts pay every bill but the kitchen's 166 later ones, which is 1,668,008.34.
awk 'BEGIN { print "finished,2027-12-31"
  for (i = 5; i < 10000; i += 10) print "reply,D" i ",L" i ",transfer,roof"
  for (i = 0; i < 10000; i += 2)
    print "final,reply,D" i ",," (i % 3 ? "refund" : "transfer,ramp") }' \
  | cat later books replies records - > sheet
echo closed,2026-12-31 >> sheet
"$PROGRAM" sheet > finished

sed -n '/^Refunds/,/^Waiting/p' closed | sed '$d' > before
sed -n '/^Refunds/,/^Waiting/p' finished | sed '$d' | cmp before -
sed '/^$/q' finished | tr -d ',.' | awk '
  NR > 2 && NF > 0 { if ($(NF-4) != $(NF-3) + $(NF-2) + $(NF-1) + $NF) wrong++; rows++ }
  $1 == "Total" { spent = $3; held = $NF }
  END { exit !(wrong == 0 && rows == 20001 && spent == 166800834 && held == 0) }'

# Every final refund and transfer can be recorded.
tr -d , < finished | awk '
  /^Final/ { section = $2 }
  /^[GL][0-9]/ && section == "refunds" { print "final,refunded," $1 "," $3 }
  /^[GL][0-9]/ && section == "transfers" { print "final,transferred," $1 "," $3 "," $4 }' > final
grep -q '^final,refunded' final
grep -q '^final,transferred' final
cat sheet final | "$PROGRAM" > recorded
test "$(grep -cE '  (paid$|made  )' recorded)" -eq "$(cat records final | wc -l)"

# Every donor makes two later pledges of 1,000.00, under their later gift's wording. Nothing but
# Pledges may change, and those have to show all of the later gifts, 4,999,950.00, as paid.
awk 'BEGIN { for (i = 0; i < 20000; i++)
  print "pledge,D" i % 10000 ",1000,W" i % 10000 % 6 + 1 ",2027-06-01" }' |
  cat sheet final - | "$PROGRAM" > pledged
sed '/^Pledges/,/^$/d' recorded > before
sed '/^Pledges/,/^$/d' pledged | cmp before -
sed -n '/^Pledges/,/^$/p' pledged | tr -d ',.' | awk '
  /^D[0-9]/ { rows++; paid += $5; if ($3 != $4 + $5) wrong++ }
  END { exit !(wrong == 0 && rows == 20000 && paid == 499995000) }'

# Leave the roof 100.00 short in each account, and have every gift top it up. Each donor moves up to
# that much, whatever the others do, and nothing waits.
awk 'BEGIN { print "purpose,roof,100"; print "purpose,kitchen,canceled"
  print "wording,card,kitchen,ask"; print "bill,roof,200,2027-06-01"
  print "closed,2026-12-31"; print "finished,2027-12-31"
  for (i = 0; i < 10000; i++) {
    print "gift,G" i ",D" i ",150,card,2026-03-01"; print "reply,D" i ",G" i ",topup,roof"
    print "gift,L" i ",D" i ",130,card,2027-03-01"; print "reply,D" i ",L" i ",topup,roof"
  } }' | "$PROGRAM" > topped
test "$(grep -cE '^G[0-9]+ +D[0-9]+ +150.00 +0.00 +50.00 +100.00 +0.00$' topped)" -eq 10000
test "$(grep -cE '^L[0-9]+ +D[0-9]+ +130.00 +0.00 +30.00 +100.00 +0.00$' topped)" -eq 10000
