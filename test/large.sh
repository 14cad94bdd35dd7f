#!/bin/sh
# Plans for a kitchen that's larger than any school's: 6 weeks of 3 meals a day, for 12 groups, from
# 300 dishes that sit on a chain of 100 nested bases.
set -eu

# write_kitchen WEEKS BUDGET MINUTES
write_kitchen() {
  awk -v weeks="$1" -v budget="$2" -v minutes="$3" 'BEGIN {
    k = "kitchen.txt"; p = "prices.csv"; d = "declarations.csv"; r = "recipes.txt"
    print "[rotation]\nweeks: " weeks "\nmeals: m0, m1, m2\nbudget: " budget "\n[allergens]" > k
    for (a = 0; a < 14; a++) print "- a" a > k
    split("Monday Tuesday Wednesday Thursday Friday Saturday Sunday", days)
    for (i = 1; i <= 7; i++) print "[" days[i] "]\noven: " minutes "\nstove: " minutes > k
    print "[group All]\ndiners: 150\navoids: nothing" > k
    for (g = 1; g < 12; g++) print "[group G" g "]\ndiners: " g "\navoids: a" g ", a" (g * 5 % 14) > k

    print "ingredient,supplier,pack,price" > p
    print "ingredient,supplier,contains,may contain" > d
    for (i = 0; i < 500; i++) {
      print "I" i ",S," (300 + i * 37 % 700) " g," (1 + i % 5) ".25" > p
      if (i % 50 != 49) print "I" i ",S," (i % 3 == 1 ? "a" (i % 14) : "none") "," > d
    }

    print "[B0]\nmakes: 5 l\nstove: 20\n- 100 g I1" > r
    for (b = 1; b < 100; b++)
      print "[B" b "]\nmakes: " (3 + b % 7) " l\n- 1 l B" (b - 1) "\n- 90 g I" (b * 3) > r
    for (n = 0; n < 300; n++) {
      print "[D" n "]\nmakes: 50 portions\nmeals: m" (n % 3) > r
      print (n % 2 ? "oven: " : "stove: ") (10 + n * 7 % 50) > r
      for (j = 1; j <= 6; j++) print "- " (200 * j) " g I" ((n * n * 7 + n * j * 31 + j * 97) % 500) > r
      if (n % 4 == 0) print "- 2 l B" (n % 100) > r
    }
  }'
}

write_kitchen 6 40000 480
"$PROGRAM" plan . --save menu.csv > out
[ "$(grep -c '^Week .*: cost ' out)" = 42 ]

# The saved menu passes its check, and is kept whole.
"$PROGRAM" check . menu.csv | grep -q '^Problems: 0\. '
"$PROGRAM" plan . --seed 2 --keep menu.csv --save again.csv > out
grep -q '^Changes: 0$' out
cmp menu.csv again.csv

# G1 avoids a1, which is only in B96 by way of the last base in the chain.
"$PROGRAM" trace . B96 > out
grep -q '^  contains a1: B96 > B95 > .* > B1 > B0 > I1 (S)$' out
grep -q '^  NOT safe for: G1,' out

# A tenth off the cost takes a change to few of the 1,512 rows, and then the menu passes again.
write_kitchen 6 11000 480
code=0
"$PROGRAM" check . menu.csv > out || code=$?
[ "$code" = 1 ]
grep -q '^Over budget by ' out
"$PROGRAM" plan . --keep menu.csv --save menu.csv > out
awk '$1 == "Changes:" { is_few = $2 > 0 && $2 <= 33 } END { exit !is_few }' out
"$PROGRAM" check . menu.csv | grep -q '^Problems: 0\. '

# With every Friday locked, the other days make the same saving, and all 216 locks are saved.
awk '{ print $0 "," (NR == 1 ? "locked" : /,Friday,/ ? "yes" : "") }' again.csv > locked.csv
grep ',yes$' locked.csv > promised
[ "$(grep -c . promised)" = 216 ]
"$PROGRAM" plan . --keep locked.csv --save locked.csv > out
grep ',yes$' locked.csv | cmp - promised
"$PROGRAM" check . locked.csv | grep -q '^Problems: 0\. '

# With too little money and time, it leaves gaps, explains them and stays within the budget.
write_kitchen 6 9000 120
code=0
"$PROGRAM" plan . > out || code=$?
[ "$code" = 1 ]
grep -q '^    Budget: ' out
awk '$1 == "Total" { is_within = $2 > 8900 && $2 <= 9000 } END { exit !is_within }' out

# The shortage falls on the group that avoids nothing. None of the 11 allergic groups has a gap.
grep -q '^No m[0-2] for All on ' out
[ "$(grep -Ec '^G[0-9]+ +126 +0 ' out)" = 11 ]
