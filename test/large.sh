#!/bin/sh
# Takes an appeal far larger than a parish's from open books to its last payment. Each scene adds
# rows to the sheet of the one before, and compares the two reports:
#   1. open_books      10,000 gifts and replies, 1,000 pledges and 500 bills, spread over a year
#   2. closing         every payment is recorded, and as many gifts and bills come again
#   3. finishing       the final account, with 6,000 more replies
#   4. final_records   every final payment is recorded
#   5. later_pledges   20,000 pledges are dated after closing
set -eu

# Prints one section of a report, with its amounts in cents.
section_in_cents() { sed -n "/^$1/,/^\$/p" "$2" | tr -d ',.'; }

# Checks that a report lists that many gifts, and that each row adds up, including the total's.
gifts_add_up() {
  section_in_cents Gifts "$1" | awk -v gifts="$2" '
    NR > 2 && NF > 0 { if ($(NF-4) != $(NF-3) + $(NF-2) + $(NF-1) + $NF) wrong++; rows++ }
    END { exit !(wrong == 0 && rows == gifts + 1) }'
}

# Prints a report's total of all the gifts' amounts, or of their spent or held parts, in cents.
gifts_total() {
  section_in_cents Gifts "$1" | awk -v part="$2" '
    $1 == "Total" { total["amount"] = $2; total["spent"] = $3; total["held"] = $NF }
    END { print total[part] }'
}

count_recorded() { grep -cE '  (paid$|made  )' "$1"; }

# The totals have to be right, and the order of the replies has to be ignored.
open_books() {
  awk 'function day(n) { return sprintf("2026-%02d-%02d", n % 336 / 28 + 1, n % 28 + 1) }
  BEGIN {
    split("roof ramp kitchen roof;ramp roof;kitchen roof;ramp;kitchen", names, " ")
    print "purpose,roof,900000"; print "purpose,ramp,700000"; print "purpose,kitchen,canceled"
    for (w = 1; w <= 6; w++) print "wording,W" w "," names[w] ",ask"
    for (i = 0; i < 10000; i++)
      printf "gift,G%d,D%d,%d.%02d,W%d,%s\n", i, i, i * 37 % 1000, i % 100, i % 6 + 1, day(i * 11)
    for (i = 0; i < 1000; i++) print "pledge,P" i ",100,W" i % 6 + 1
    for (i = 0; i < 500; i++) print "bill," names[i % 3 + 1] ",2000.01," day(100 + i % 236)
  }' > books
  awk 'BEGIN { for (i = 0; i < 10000; i++)
    print "reply,D" i ",," (i % 5 ? "refund" : "transfer,roof") }' > replies

  cat books replies | "$PROGRAM" > forward
  sort -r replies | cat books - | "$PROGRAM" > backward
  cmp forward backward

  gifts_add_up forward 10000
  test "$(gifts_total forward amount)" -eq 499995000
  test "$(gifts_total forward spent)" -eq 100000500
}

# The records have to stand, and the pledges and purposes have to be as they were.
closing() {
  tr -d , < forward | awk '
    /^[A-Z][a-z]/ && !/^Gift / { section = $1 }
    /^G[0-9]/ && section == "Refunds" { print "refunded," $1 "," $3 }
    /^G[0-9]/ && section == "Transfers" { print "transferred," $1 "," $3 "," $4 }' > records
  grep -q '^refunded' records
  grep -q '^transferred' records
  grep -E '^(gift|bill),' books | sed 's/^gift,G/gift,L/; s/,2026-/,2027-/' > later
  echo closed,2026-12-31 | cat later books replies records - | "$PROGRAM" > closed

  # Closing adds the Paid column, but none of those who pledged has given.
  sed -n '/^Pledges/,$p' forward |
    sed -E 's/Released  /&Paid  /; s/^(P[0-9]+ +W[0-9] +[0-9.]+ +[0-9.]+)/\1  0.00/' > before
  sed -n '/^Pledges/,$p' closed | head -n "$(wc -l < before)" | cmp before -
  test "$(count_recorded closed)" -eq "$(wc -l < records)"
  test "$(grep -c '  2027-' closed)" -eq 500

  # Ten of the later gifts are of 0.00, and aren't listed as waiting.
  test "$(grep -c 'it came after the books were closed$' closed)" -eq 9990
}

# Every other donor makes a final reply. Of the rest, those who chose a transfer name their later
# gift too. The first account's lists have to be as they were.
finishing() {
  awk 'BEGIN { print "finished,2027-12-31"
    for (i = 5; i < 10000; i += 10) print "reply,D" i ",L" i ",transfer,roof"
    for (i = 0; i < 10000; i += 2)
      print "final,reply,D" i ",," (i % 3 ? "refund" : "transfer,ramp") }' \
    | cat later books replies records - > sheet
  echo closed,2026-12-31 >> sheet
  "$PROGRAM" sheet > finished

  sed -n '/^Refunds/,/^Waiting/p' closed | sed '$d' > before
  sed -n '/^Refunds/,/^Waiting/p' finished | sed '$d' | cmp before -
  gifts_add_up finished 20000
  test "$(gifts_total finished held)" -eq 0

  # Gifts pay every bill but the kitchen's 166 later ones.
  test "$(gifts_total finished spent)" -eq 166800834
}

# Every final refund and transfer can be recorded.
final_records() {
  tr -d , < finished | awk '
    /^Final/ { section = $2 }
    /^[GL][0-9]/ && section == "refunds" { print "final,refunded," $1 "," $3 }
    /^[GL][0-9]/ && section == "transfers" { print "final,transferred," $1 "," $3 "," $4 }' > final
  grep -q '^final,refunded' final
  grep -q '^final,transferred' final
  cat sheet final | "$PROGRAM" > recorded
  test "$(count_recorded recorded)" -eq "$(cat records final | wc -l)"
}

# Every donor makes two pledges of 1,000.00, under their later gift's wording. Nothing but Pledges
# may change, and those have to show all of the later gifts, 4,999,950.00, as paid.
later_pledges() {
  awk 'BEGIN { for (i = 0; i < 20000; i++)
    print "pledge,D" i % 10000 ",1000,W" i % 10000 % 6 + 1 ",2027-06-01" }' |
    cat sheet final - | "$PROGRAM" > pledged
  sed '/^Pledges/,/^$/d' recorded > before
  sed '/^Pledges/,/^$/d' pledged | cmp before -
  section_in_cents Pledges pledged | awk '
    /^D[0-9]/ { rows++; paid += $5; if ($3 != $4 + $5) wrong++ }
    END { exit !(wrong == 0 && rows == 20000 && paid == 499995000) }'
}

open_books
closing
finishing
final_records
later_pledges
