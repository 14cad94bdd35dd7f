#!/bin/sh
# Plans and mends for a home that has a group for each resident, with the example's dishes.
set -eu

example=$(dirname "$0")/../example
cp "$example/prices.csv" "$example/declarations.csv" .
sed 's/^meals: lunch/meals: breakfast, lunch, supper/' "$example/recipes.txt" > recipes.txt

# write_home RESIDENTS WEEKS BUDGET MINUTES
# A fifth of the residents have one of the example's three diets.
write_home() {
  {
    printf '[rotation]\nweeks: %s\nmeals: breakfast, lunch, supper\nbudget: %s\n' "$2" "$3"
    sed -n '/^\[allergens\]/,/^$/p' "$example/kitchen.txt"
    awk -v residents="$1" -v minutes="$4" 'BEGIN {
      split("Monday Tuesday Wednesday Thursday Friday Saturday Sunday", days)
      for (i = 1; i <= 7; i++) print "[" days[i] "]\noven: " minutes "\nstove: " minutes
      split("peanut, tree nuts/gluten/milk, egg", diets, "/")
      for (r = 0; r < residents; r++) {
        diet = int(15 * r / residents) + 1
        print "[group R" r "]\ndiners: 1\navoids: " (diet <= 3 ? diets[diet] : "nothing")
      }
    }'
  } > kitchen.txt
}

# Each run should take ten seconds at most. The limit allows for a slow and busy machine. An exit
# with 0 means that there's no gap, and a search that took minutes changed 10,880 rows.
write_home 150 6 20000 900
timeout 40 "$PROGRAM" plan . --save menu.csv > out
write_home 150 6 6000 900
timeout 40 "$PROGRAM" plan . --keep menu.csv --save menu.csv > out
awk '$1 == "Changes:" { is_few = $2 > 0 && $2 <= 11100 } END { exit !is_few }' out
"$PROGRAM" check . menu.csv | grep -q '^Problems: 0\. '

# seconds_for RESIDENTS CENTS_PER_PORTION MINUTES_PER_RESIDENT ARGUMENTS...
# Prints the processor time of a week's plan, which may have gaps.
seconds_for() {
  write_home "$1" 1 $((21 * $1 * $2 / 100)) $(($1 * $3))
  shift 3
  code=0
  timeout 40 "$PROGRAM" plan . "$@" > out || code=$?
  [ "$code" -le 1 ] || exit 1
  times > times
  awk -F '[ms]' 'NR == 2 { print 60 * $1 + $2 }' times
}

# Twice the groups should take about twice as long, whatever is short and whatever is locked. So
# four times the groups may take eight times as long on a noisy machine, but not sixteen.
for residents in 100 400; do
  seconds_for $residents 110 6 --save menu.csv > /dev/null
  awk '{ print $0 "," (NR == 1 ? "locked" : NR % 3 ? "yes" : "") }' menu.csv > locked.csv
  {
    (seconds_for $residents 110 6)
    (seconds_for $residents 13 6)
    (seconds_for $residents 32 6 --keep menu.csv)
    (seconds_for $residents 110 3 --keep locked.csv)
  } > $residents.seconds
done

paste 100.seconds 400.seconds | awk '{ print } $2 > 8 * $1 { is_slow = 1 } END { exit is_slow }'
