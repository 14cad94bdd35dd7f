# Notes

## Open questions about the spec
None.

## Rules that must always hold
1. Nobody is served a dish that has something they avoid in it, however deep in its recipes.
2. Nobody with an allergy is served a dish that has an undeclared ingredient, at any depth.
3. The rotation never costs more than the budget.
4. No day needs more oven or stove time than the kitchen has that day.
5. A meal is left empty only if no dish can be added there, and the cook is told why.
6. No allergic diner goes without a meal that could be added if the groups that avoid nothing gave
   up theirs.
7. The cook can follow every allergen from the dish down to the ingredient. All that an ingredient's
   own supplier's row names shows in the trace of each dish that it goes into.
8. A typing mistake in the files, such as a misspelled allergen, is reported and never skipped. A
   declaration that matches no price is refused if it would match one but for a final "s" or "es",
   on its ingredient, its supplier or both.
9. A check passes just when every group has a safe dish for every meal, within the budget and
   equipment.
10. `--keep` changes no row whose dish could be put back, with the rest of the new menu as it
    stands. A menu that passes the check is kept whole, whatever the seed.
11. A locked row keeps its dish, unless that's no dish for its meal, or rule 1, 2, 3, 4 or 6 is in
    the way. It's never changed just so that unlocked rows can keep their dishes.
12. A lock is never broken without being marked and counted, and no other row is marked. A plan
    that breaks one exits with 1.
13. Mending and saving never drops the lock from a dish that stays, and never locks one that the
    cook didn't.
14. `--save` never writes over a file whose header isn't a menu's, or over an edit made while the
    menu was being planned. It's refused if the file's contents have changed since the run began, or
    it has appeared or gone. A mistake, a refusal or a failed save exits with 2, prints no answer
    and leaves the file as it was.

## Other rules that a user would notice
### The kitchen's files
- Only the first mistake in the files is reported, and then nothing is planned or traced.
- A file that's a link to somewhere outside the kitchen's folder is refused.
- The limits are 52 weeks, a million diners, a million for any quantity or number of minutes, and a
  billion for the budget or a price.
- A group is allergic if it avoids anything at all, so a dietary rule such as no pork also keeps
  undeclared ingredients from it, and has it fed first.
- A recipe with no ingredients, one that contains itself, and one that shares its name with another
  recipe or an ingredient are all refused.
- A recipe's `meals:` can't be blank. A recipe that isn't a dish has no such line.
- The CSV files may be separated by commas, semicolons or tabs, and have their columns in any order.
  Any other column is refused, since it could hold an allergen that would go unread.
- An ingredient has one price, and so one supplier.
- A declaration has to name its ingredient. It can't leave the supplier blank if prices.csv names one.
- Unused declarations and recipes are checked for mistakes like any other. Being listed under "Not
  used" doesn't change the exit code.

### Plans and traces
- The same files and seed always give the same rotation.
- Among the allergic groups, every portion counts the same. A shortage can fall on just one of them.
- A recipe that goes into a dish in several ways is cooked once for that dish. Two different dishes
  never share a batch, and nothing is kept for another meal or day.
- A dish's cost is rounded up to a cent at each meal. Packs aren't rounded up to whole ones.
- A gap's reasons name only the allergens that the group avoids. With none to name, an undeclared
  ingredient is plain "undeclared".
- A trail is shown for each place where an ingredient goes in. If that recipe is reached in several
  ways, only a shortest one is shown.

### Saved menus
- `--save` knows a menu by its header alone, so one with mistakes in its rows is written over. The
  new one always has commas, and its columns in the usual order.
- Only the `--save` file is watched for edits. One to the kitchen's files, or to a `--keep` file
  that's another file, isn't noticed once it has been read.
- A row of a menu with a blank dish still has to name a real week, day, meal and group, and still
  counts as that meal's one row.
- In a check, a dish at the wrong meal is only reported as that, even if it's unsafe too. A name
  that's no recipe is spelled as in the menu's file, even if it's an ingredient's.
- Mending a menu that has gaps can change its other rows, even if the kitchen's files are the same.
- To save the lock of a group that avoids nothing, the search may give allergic diners dearer
  dishes. It doesn't try serving them fewer portions until their gap can't be filled either way.
