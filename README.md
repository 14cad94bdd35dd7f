# menu

Plans a rotating menu for a school or a nursing home, within its budget and its oven and stove time.
It follows allergens through recipes inside recipes, and keeps any undeclared ingredient from every
allergic diner. If it can't fill a meal, it leaves a gap and says why.

    stet build -o menu
    ./menu plan example                   # the rotation, its costs and any gaps
    ./menu plan example --seed 2          # another rotation
    ./menu trace example "chicken pie"    # where a recipe's allergens come from
    ./menu trace example                  # the same for every dish

A day of the plan, and part of a trace:

    Week 1, Monday: cost 44.71, oven 80 of 180 min, stove 240 of 300 min
      lunch  Cottage pie  55 portions  44.39  for Main hall, Nut-free, Coeliac
      lunch  Lentil soup   2 portions   0.32  for No milk or egg

    Chicken pie
      contains celery: Chicken pie > Cream sauce > Stock > Celery (Hill Farm)
      Safe for: Main hall, Nut-free
      NOT safe for: Coeliac, No milk or egg

It exits with 0, with 1 if the plan has gaps, or with 2 for a mistake in the command or the files.

## The files
A kitchen is a folder of four UTF-8 files. Copy [example/](example) to start. Names ignore capitals,
and in the .txt files a line that starts with `#` is a comment.

**kitchen.txt** has a section for each day that the kitchen is open, and one for each group.

    [rotation]
    weeks: 3
    meals: lunch
    # For all three weeks.
    budget: 600.00

    [allergens]
    - celery
    - milk: dairy, lactose

    [Monday]
    oven: 180 min
    stove: 300 min

    [group No milk]
    diners: 4
    avoids: milk

A group with no restrictions says `avoids: nothing`. Every allergen that the files mention has to be
under `[allergens]`, so a misspelling is an error. **When a supplier uses a new word for an allergen,
add it after that allergen's colon.** On a line of its own it would be a different allergen, which
nobody avoids. A vague word such as `nuts` can go after several.

**recipes.txt** gives each recipe for one batch. A line names an ingredient or another recipe, in
`g`, `kg`, `ml`, `l`, `each` or `portions`. A recipe with `meals` is a dish, and makes portions.

    [Celery soup]
    makes: 30 portions
    meals: lunch
    stove: 40 min
    - 6 l Stock
    - 3 kg Potato

    [Stock]
    makes: 12 l
    stove: 60 min
    - 500 g Celery

**prices.csv** has every ingredient, with the supplier that it's bought from.

    ingredient,supplier,pack,price
    Celery,Hill Farm,1 kg,1.80
    Potato,Hill Farm,25 kg,16.00

**declarations.csv** has what the suppliers declare. Write `none` for no allergens, and put `;`
between several. "May contain" counts as "contains". An ingredient is *undeclared* if there's no row
for it from its own supplier, or `contains` is blank. A declared ingredient whose whole name is under
`[allergens]` contains that allergen, whatever its row says.

    ingredient,supplier,contains,may contain
    Celery,Hill Farm,celery,
    Potato,Hill Farm,none,

## How it plans
Each group gets one dish at each meal. Ingredients are scaled to the portions. Each batch that's
begun takes its full oven and stove time, and so do the batches of the recipes inside it. Groups that
have the same dish at a meal share its batches. A day's times are simply added up, so for two ovens
or four burners, give their minutes in total.

The search first serves as many portions as it can, then looks for variety, and then for a lower
cost. A group's repeat of a dish scores 1 / (days apart)², counting across weekends and into the next
turn of the rotation. Each dish that's cooked for a meal scores 1/25, so groups tend to eat together.

It's a local search, and may miss the best plan. When the limits are very tight, another `--seed` may
leave fewer gaps. Six weeks of three meals for 12 groups, from 300 dishes, take a few seconds.

## What's proved, and what's tested
These are proved for every rotation that the planner can make, given the kitchen as it was read:
- No group has a dish with something that it avoids at any depth, and no allergic group has one with
  an undeclared ingredient.
- The meals' costs add up to the total, and the total is within the budget.
- Each day's meals fit in that day's oven and stove time.
- A gap is left only if no dish could be added there, with the rest of the menu as it stands.

These are only tested, by examples and against a slow model on random kitchens:
- reading the files, which includes matching names and declarations, and refusing mistakes
- working out a dish's cost and batches per portion from its recipes, which the proofs start from
- the trails, the reasons for gaps, and that what's printed matches the plan
- how few gaps the search leaves, and how well it spaces repeats
