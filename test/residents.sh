#!/bin/sh
# Plans and mends for a home that has a group for each resident, with the example's dishes.
set -eu

example=$(dirname "$0")/../example
cp "$example/prices.csv" "$example/declarations.csv" .
sed 's/^meals: lunch/meals: breakfast, lunch, supper/' "$example/recipes.txt" > recipes.txt

# write_home RESIDENTS WEEKS BUDGET MINUTES
# A fifth of the residents have one of the example's three diets.
write_home() {
  {
    printf '[rotation]\nweeks: %s\nmeals: breakfast, lunch, supper\nbudget: %s\n' "$2" "$3"
    sed -n '/^\[allergens\]/,/^$/p' "$example/kitchen.txt"
    awk -v residents="$1" -v minutes="$4" 'BEGIN {
      split("Monday Tuesday Wednesday Thursday Friday Saturday Sunday", days)
      for (i = 1; i <= 7; i++) print "[" days[i] "]\noven: " minutes "\nstove: " minutes
      split("peanut, tree nuts/gluten/milk, egg", diets, "/")
      for (r = 0; r < residents; r++) {
        diet = int(15 * r / residents) + 1
        print "[group R" r "]\ndiners: 1\navoids: " (diet <= 3 ? diets[diet] : "nothing")
      }
    }'
  } > kitchen.txt
}

# Each run should take ten seconds at most. The limit allows for a slow and busy machine. An exit
# with 0 means that there's no gap, and a search that took minutes changed 10,880 rows.
write_home 150 6 20000 900
timeout 40 "$PROGRAM" plan . --save menu.csv > out
write_home 150 6 6000 900
timeout 40 "$PROGRAM" plan . --keep menu.csv --save menu.csv > out
awk '$1 == "Changes:" { is_few = $2 > 0 && $2 <= 11100 } END { exit !is_few }' out
"$PROGRAM" check . menu.csv | grep -q '^Problems: 0\. '
