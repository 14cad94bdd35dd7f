# Notes

## Open questions about the spec
- **Does a declaration speak for allergens that the law doesn't list?** A supplier's "none" usually
  covers only the regulated ones, and says nothing of kiwi. The planner takes a row of
  declarations.csv as complete for every allergen that the kitchen lists, so whoever adds an unusual
  allergen has to check those rows again.
- **Does "may contain" count?** It does, just as "contains" does. There's no way to turn that off.
- **What period is the budget for?** One whole turn of the rotation.
- **Who goes without, when not everyone can be fed?** The planner leaves as few portions unserved as
  it can. So gaps tend to fall on small groups and on those whose safe dishes cost more, which are
  often the allergic ones. The owner may want those groups served first.
- **Is cross-contact in the kitchen covered?** No. Dishes that share an oven or a day aren't thought
  to affect each other.

## Rules that must always hold
1. Nobody is served a dish that has something they avoid in it, however deep in its recipes.
2. Nobody with an allergy is served a dish that has an undeclared ingredient, at any depth.
3. The rotation never costs more than the budget.
4. No day needs more oven or stove time than the kitchen has that day.
5. A meal is left empty only if no dish can be added there, and the cook is told why.
6. The cook can follow every allergen from the dish down to the ingredient.
7. A typing mistake in the files, such as a misspelled allergen, is reported and never skipped.
