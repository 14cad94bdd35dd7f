# menu

Plans a rotating menu for a school or a nursing home, within its budget and its oven and stove time.
It follows allergens through recipes inside recipes, and keeps any undeclared ingredient from every
allergic diner. If it can't fill a meal, it leaves a gap and says why.

    stet build -o menu
    ./menu plan example                   # the rotation, its costs and any gaps
    ./menu plan example --seed 2          # another rotation
    ./menu plan example --save menu.csv   # also write the menu as CSV
    ./menu check example menu.csv         # is that menu still safe, and within the limits?
    ./menu plan example --keep menu.csv   # mend it, with few changes
    ./menu trace example "chicken pie"    # where a recipe's allergens come from
    ./menu trace example                  # the same for every dish

A day of the plan, and part of a trace:

    Week 1, Monday: cost 44.71, oven 80 of 180 min, stove 240 of 300 min
      lunch  Cottage pie  55 portions  44.39  for Main hall, Nut-free, Coeliac
      lunch  Lentil soup   2 portions   0.32  for No milk or egg

    Chicken pie
      contains celery: Chicken pie > Cream sauce > Stock > Celery (Hill Farm)
      Safe for: Main hall, Nut-free
      NOT safe for: Coeliac, No milk or egg

It exits with 0, with 1 if the plan has gaps or breaks a lock or the check finds problems, or with 2
for a mistake in the command or the files, or a save that's refused or fails.

## The files
A kitchen is a folder of four UTF-8 files. Copy [example/](example) to start. Names ignore capitals
and spacing, and in the .txt files a line that starts with `#` is a comment.

**kitchen.txt** has a section for each day that the kitchen is open, and one for each group.

    [rotation]
    weeks: 3
    meals: lunch
    # For all three weeks.
    budget: 600.00

    [allergens]
    - celery
    - milk: dairy, lactose

    [Monday]
    oven: 180 min
    stove: 300 min

    [group No milk]
    diners: 4
    avoids: milk

The budget is for one whole turn of the rotation. A group with no restrictions says
`avoids: nothing`. A group's name can't have a comma.

Every allergen that the files mention has to be under `[allergens]`, so a misspelling is an error.
**When a supplier uses a new word for an allergen, add it after that allergen's colon.** On a line
of its own it would be a different allergen, which nobody avoids. A vague word such as `nuts` can go
after several.

The files are refused if the name that begins a line differs only by a final "s" or "es" from any
name on another line, as with `- peanut` and `- peanuts`. **No other synonym is noticed.** With
`- peanut` and `- groundnut` on lines of their own, a group that avoids one is served the other.

**recipes.txt** gives each recipe for one batch. A line names an ingredient or another recipe, in
`g`, `kg`, `ml`, `l`, `each` or `portions`. A recipe with `meals` is a dish, and makes portions.

    [Celery soup]
    makes: 30 portions
    meals: lunch
    stove: 40 min
    - 6 l Stock
    - 3 kg Potato

    [Stock]
    makes: 12 l
    stove: 60 min
    - 500 g Celery

**prices.csv** has every ingredient, with the supplier that it's bought from.

    ingredient,supplier,pack,price
    Celery,Hill Farm,1 kg,1.80
    Potato,Hill Farm,25 kg,16.00

**declarations.csv** has what the suppliers declare. Write `none` for no allergens, and put `;`
between several. "May contain" always counts as "contains". An ingredient is *undeclared* if there's
no row for it from its own supplier, or `contains` is blank. Its trail still names what that row says
it may contain, as in `undeclared; may contain peanut`. A declared ingredient whose whole name is
under `[allergens]` contains that allergen, whatever its row says.

    ingredient,supplier,contains,may contain
    Celery,Hill Farm,celery,
    Potato,Hill Farm,none,

A declaration that matches nothing in prices.csv is refused if it would match but for a final "s" or
"es" on its ingredient, its supplier or both, as with `Kidney bean` for `Kidney beans`. **No other
misspelling is refused.**

**So check anything under "Not used"**, at the end of any answer. It lists each other declaration
that matches nothing in prices.csv, and each recipe that has no `meals` and goes into no other. If
one of those declarations is mistyped, its allergens haven't been counted, and the plan goes ahead.

## Saving, checking and mending a menu
`--save FILE` writes a row for each group's meal, with a blank dish for a gap. It won't write over a
file whose header isn't a menu's. You can edit the file, reorder its rows or leave some out.

    week,day,meal,group,dish
    1,Monday,lunch,Coeliac,Bean chilli

A week, day, meal or group that the kitchen doesn't have is a mistake, and so is a second row for
the same group's meal.

If the file's contents change during the run, or it appears or goes, the save is refused. No plan is
printed, and the file stays as you left it. Only an edit in the instant between the last look at the
file and its replacement can be missed.

`menu check FOLDER FILE` judges the menu by today's files, and prints every problem. An unsafe
dish's cost and time count. A name that's no recipe, or isn't for that meal, counts for nothing.

    Week 1, Monday, lunch, Main hall: no dish
    Week 1, Monday, lunch, Nut-free: Flan is not safe
      may contain peanut: Flan > Pastry > Flour (Mill)
    Week 1, Monday, lunch, Coeliac: Stew is not a dish for this meal
    Week 1, Monday: oven 90 of 60 min
    Over budget by 2.40
    Problems: 5. Cost 12.40 of 10.00.

`--keep FILE` plans around the menu, and lists the rows that it changed. A blank or missing row is
simply planned, so a file of a few rows pins those dishes. `--save` may name the same file.

    Changes: 2
      Week 1, Monday, lunch, Main hall: Cod bake -> ** GAP ** (no room)
      Week 1, Monday, lunch, Nut-free: Flan -> Chilli (not safe)

### Locking the meals that you've promised
A menu may have one more column, `locked`. `yes` locks a row, and `no` or a blank doesn't. Any other
word is a mistake, and so is a locked row with no dish. A check judges a locked row like any other.

    week,day,meal,group,dish,locked
    2,Friday,lunch,Main hall,Baked cod,yes

With `--keep`, a locked row keeps its dish, however many other rows must change, and even if that
leaves a gap. **But a lock does give way** if:
- its dish isn't safe for the group, or isn't a dish for that meal
- the locked rows alone are over the budget or a day's equipment. The allergic groups' come first.
- it's for a group that avoids nothing, and an allergic group has a gap that only its room can fill

Before a lock gives way to allergic diners, their unlocked dishes are all chosen again to make room
for it. So if some menu holds every lock and feeds every allergic diner, every lock holds, on any
seed. Two limits remain:
- At each meal, every choice of dishes is tried for up to three allergic groups with 27 safe dishes
  each, or four with 11. (The groups times their combinations must be within 60,000.) Past that,
  only the most promising are, and very tight limits can still break a lock that could have held.
- If no such menu exists, the search may not find the largest set of locks that can hold together.
  Another seed, or other unlocked rows in the file, can then keep more or fewer. Mending the result
  again can break more, if that search finds a way to feed more allergic diners.

Whenever a locked row changes, it's marked and counted, and the exit code is 1 even with no gap.
`--save` still writes the menu, with the replacement unlocked.

    Changes: 2
      Week 1, Monday, lunch, Main hall: Stew -> Flan (not a dish for this meal)
      Week 1, Tuesday, lunch, Main hall: Flan -> Chilli (no room) ** LOCK BROKEN **
    Locks broken: 1

If the kept file has the column, `--save` writes it last, with `yes` beside each locked dish that
stayed. Without `--keep`, it writes five columns, and any locks in the old file are gone.

## What it can't know
- **A row speaks for every allergen that's listed.** If you add one under `[allergens]`, check the
  rows of declarations.csv again. A supplier's "none" usually covers only what the law lists, but
  it's taken to cover the new one too.
- **Cross-contact isn't covered.** Dishes that share an oven or a day aren't thought to affect each
  other.
- **A file that's cut short is read as it stands,** if what's left is valid. A row that ends early
  can lose an allergen that way.

## How it plans
Each group gets one dish at each meal. Ingredients are scaled to the portions. Each batch that's
begun takes its full oven and stove time, and so do the batches of the recipes inside it. Groups that
have the same dish at a meal share its batches. A day's times are simply added up, so for two ovens
or four burners, give their minutes in total.

Around any locked rows, the search first serves as many portions as it can to the allergic groups,
and then as many as it can to the groups that avoid nothing. One allergic portion outranks any
number of others, since a cook can buy those in. With `--keep`, it next changes as few rows as it
can. Then it looks for variety, and then for a lower cost. A group's repeat of a dish scores 1 /
(days apart)², counting across weekends and into the next turn of the rotation. Each dish that's
cooked for a meal scores 1/25, so groups tend to eat together.

It's a local search, and may miss the best plan. When the limits are very tight, another `--seed`
may leave fewer gaps or change many fewer rows. A gap's reasons only say why nothing fits beside the
menu that's printed, so another menu might fill it, even for an allergic group. But a day does take
another day's menu if that fits, keeps its locked dishes and feeds more allergic diners, or as many
of them and more of the others.

Six weeks of three meals for 12 groups, from 300 dishes, take a few seconds. Mending is often
quicker than planning. It takes about twice as long when the limits are very tight, and longer still
if locks have to give way.

With more than 20 groups, most of the search's tries change only a few of them. Six weeks of three
meals for 150 groups, from the example's dishes, take about two seconds to plan and six to mend, and
twice the groups take about twice as long. It can take twice that again if the kitchen can't feed
everyone or hold every lock, and longer with hundreds of dishes.

## What's proved, and what's tested
These are proved, given the recipes, prices, declarations and limits as they were read:
- No group has a dish with something that it avoids at any depth, and no allergic group has one with
  an undeclared ingredient. A dish is only served at its own meals.
- A dish's cost and its oven and stove time are just what its recipes and prices give, rounded up to
  a cent and to whole batches. src/bulk.stet states that arithmetic.
- Those costs add up to the total, and the total is within the budget. Those times fit in each day's
  oven and stove time.
- A gap is left only if each dish for that meal is unsafe, or needs more money or time than is left.
  Every gap is found.
- An allergic group has a gap only if no dish could be added there even with every meal of the
  groups that avoid nothing taken off the whole rotation.
- Each step of a trail is a line of a recipe, and there's a trail to every place where an ingredient
  goes in.

The rules above hold for a mended plan too. These are proved, given a saved menu as it was read:
- A check finds no problem just when every group has a safe dish for every meal, within the budget
  and each day's equipment. The cost that it gives counts every dish, except one at the wrong meal.
- A menu that passes the check is kept whole, whatever the seed.
- No row is changed if its old dish could simply be put back in the new menu.
- An allergic group's lock is broken only if its dish couldn't be served even with nothing else on
  the menu but the allergic groups' locks that stayed.
- Any other lock is broken only if its dish couldn't be served even with nothing else on the menu
  but the locks that stayed and the allergic groups' meals, **locked or not**.
- The locks that are found to be broken are just the locked rows whose dish isn't served. Printing
  their marks and their count, and the exit code, are only tested.

The proofs about gaps, changes and locks try one dish at a time, beside the dishes that the search
chose. They don't show that choosing other dishes wouldn't make room. So it's only tested that an
allergic group's unlocked dishes change to make room for another group's lock.

Two steps of reading the files are proved too:
- A list of allergens that's accepted has only known names, and keeps all that each name stands for.
  A blank list is told apart from "none".
- An ingredient is declared only by its own supplier's row. Declared or not, it keeps all the
  allergens that were read from that row.

The search goes on until its menu meets the rules about gaps, changes and locks. It isn't proved
that it always ends with an answer. No proof covers printing or saving that answer.

These are only tested, by examples and against a slow model on random kitchens:
- the rest of reading the files: lines and cells, numbers and units, the `[allergens]` section, and
  matching names
- that good files are accepted, that mistakes and quantities that are too large are refused, and
  that unused declarations and recipes are listed
- everything that's printed, and the exit code. The model reads the menu from the printed plan, and
  works out each figure, each trail and each reason for a gap for itself.
- writing a menu's file and reading it back, which problems a check lists, and the list of changes
- that just the locked dishes that stayed are saved as locked, and that a `locked` column with no
  lock in it makes no difference to the plan
- that every lock holds if some menu holds them all and feeds everyone, and that no other dishes for
  the unlocked rows would have saved a lock
- how many locks hold when they can't all. On a fixed set of kitchens, it's as many as if the file
  had no other rows.
- that a save never replaces a file that isn't a menu or that changed during the run, and that one
  that fails leaves the file as it was. If the disk fails a save's last step, the old file is put
  back, which a disk that goes on failing can prevent.
- that every allergen in an ingredient's own row is named in the trace of each dish that it's in
- that a trail is a shortest one
- how long the search takes, how few gaps it leaves, how few rows it changes, that no day would do
  better with another day's menu, and how well it spaces repeats

That no recipe contains itself, and that no number overflows, is checked on every run.
