# menu

`menu` is a command that plans a rotating menu for a school or a nursing home. You give it your
recipes, prices and suppliers' allergen declarations, and say who eats, what they must avoid, and
how much money and oven and stove time you have. It prints a meal for every group on every day,
with repeats spaced out and costs shown.

It follows allergens through recipes inside recipes, and keeps any undeclared ingredient from every
allergic diner. If it can't fill a meal, it leaves a gap and says why.

Start with [Planning a menu](#planning-a-menu), and read the safety warnings below before you cook
from a plan. [What's proved, and what's tested](#whats-proved-and-whats-tested) says how far you can
rely on the program itself.

## Safety warnings
The program knows only what your files tell it.
- **When a supplier uses a new word for an allergen, add it after that allergen's colon** in
  kitchen.txt. The program notices a final "s" or "es", but no other synonym. With `- peanut` and
  `- groundnut` on lines of their own, a group that avoids one is served the other.
- **Check anything under "Not used",** at the end of any answer. If a declaration there is mistyped,
  its allergens haven't been counted, and the plan goes ahead.
- **A declaration speaks for every allergen that's listed.** If you add one under `[allergens]`,
  check the rows of declarations.csv again. A supplier's "none" usually covers only what the law
  lists, but it's taken to cover the new one too.
- **Cross-contact isn't covered.** Dishes that share an oven or a day aren't thought to affect each
  other.
- **A file that's cut short is read as it stands,** if what's left is valid. A row that ends early
  can lose an allergen that way.

## Planning a menu
A kitchen is a folder of [four files](#the-kitchens-files). Build the program, copy the school in
[example/](example), and plan its three weeks of lunches. The examples follow on from each other.
You type what comes after a `$`, and `...` stands for lines that are left out.

    $ stet build -o menu
    $ cp -R example mine
    $ ./menu plan mine
    Week 1, Monday: cost 68.78, oven 60 of 180 min, stove 0 of 300 min
      lunch  Baked cod  57 portions  68.78  for Main hall, Nut-free, Coeliac, No milk or egg

    Week 1, Tuesday: cost 51.09, oven 150 of 180 min, stove 100 of 300 min
      lunch  Roast chicken  51 portions  50.15  for Main hall, Coeliac
      lunch  Lentil soup     6 portions   0.94  for Nut-free, No milk or egg
    ...
    Total   598.58
    Budget  600.00
    Left      1.42
    ...
    Undeclared, so kept from every allergic diner: Curry paste

If you'd like another rotation, add `--seed 2`, or any other number. A meal that can't be filled is
marked `** GAP **`, and the reasons follow the plan.

To see where a recipe's allergens come from, trace it. If you name no recipe, every dish is traced.

    $ ./menu trace mine "chicken pie"
    Chicken pie
      contains milk: Chicken pie > Cream sauce > Milk (Vale Dairy)
    ...
      contains celery: Chicken pie > Cream sauce > Stock > Celery (Hill Farm)
      Safe for: Main hall, Nut-free
      NOT safe for: Coeliac, No milk or egg

Every command exits with 0 if all is well. It exits with 1 if the plan has gaps or breaks a lock, or
if a check finds problems. It exits with 2 for a mistake in the command or the files, and for a save
that's refused or fails.

## Saving it
`--save` also writes the menu as a CSV file, with a row for each group's meal and a blank dish for a
gap.

    $ ./menu plan mine --save mine/menu.csv
    ...
    $ head -3 mine/menu.csv
    week,day,meal,group,dish
    1,Monday,lunch,Main hall,Baked cod
    1,Monday,lunch,Nut-free,Baked cod

You can edit the file, reorder its rows or leave some out. A week, day, meal or group that the
kitchen doesn't have is a mistake, and so is a second row for the same group's meal.

A save won't write over a file whose header isn't a menu's. It's also refused if the file's contents
change during the run, or the file appears or goes. Then no plan is printed, and the file stays as
you left it. Only an edit in the instant between the last look at the file and its replacement can
be missed.

## Checking it
When a price, a recipe or a declaration changes, `menu check` judges the saved menu by today's
files. Say that the dairy now warns that its cheddar may contain peanut. The first command adds
that to the cheddar's row, as you could in any editor.

    $ sed '/^Cheddar/s/$/peanut/' example/declarations.csv > mine/declarations.csv
    $ ./menu check mine mine/menu.csv
    Week 1, Thursday, lunch, Nut-free: Cheese flan is not safe
      may contain peanut: Cheese flan > Cheddar (Vale Dairy)
    Week 3, Monday, lunch, Nut-free: Cheese flan is not safe
      may contain peanut: Cheese flan > Cheddar (Vale Dairy)
    Problems: 2. Cost 598.58 of 600.00.

A check also lists each meal that has no dish, each name that isn't a dish for its meal, each day
that needs too much oven or stove time, and any amount over the budget. An unsafe dish's cost and
time count. A name that's no recipe, or isn't for that meal, counts for nothing.

## Mending it
`--keep` plans around the saved menu, changes as few rows as it can, and lists them. `--save` may
name the same file.

    $ ./menu plan mine --keep mine/menu.csv --save mine/menu.csv
    ...
    Changes: 2
      Week 1, Thursday, lunch, Nut-free: Cheese flan -> Cottage pie (not safe)
      Week 3, Monday, lunch, Nut-free: Cheese flan -> Lentil soup (not safe)
    $ ./menu check mine mine/menu.csv
    Problems: 0. Cost 597.67 of 600.00.

A blank or missing row is simply planned, so a file of a few rows pins those dishes.

### Locking the meals that you've promised
A menu may have one more column, `locked`. `yes` locks a row, and `no` or a blank doesn't. Any other
word is a mistake, and so is a locked row with no dish. A check judges a locked row like any other.

With `--keep`, a locked row keeps its dish, however many other rows must change, and even if that
leaves a gap. **But a lock does give way** in these cases:
- Its dish isn't safe for the group, or isn't a dish for that meal.
- The locked rows alone are over the budget or a day's equipment. The allergic groups' locks then
  come first, and after them as many of the others as the search can keep.
- It's for a group that avoids nothing, and an allergic group has a gap that only its room can fill.

Whenever a locked row changes, it's marked and counted, and the exit code is 1 even with no gap.
Here the cod is promised twice, but the school has no oven on Wednesdays.

    $ echo 'week,day,meal,group,dish,locked' > mine/promised.csv
    $ echo '1,Wednesday,lunch,Main hall,Baked cod,yes' >> mine/promised.csv
    $ echo '2,Friday,lunch,Main hall,Baked cod,yes' >> mine/promised.csv
    $ ./menu plan mine --keep mine/promised.csv
    ...
    Changes: 1
      Week 1, Wednesday, lunch, Main hall: Baked cod -> Bean chilli (no room) ** LOCK BROKEN **
    Locks broken: 1

If the kept file has the column, `--save` writes it last, with `yes` beside each locked dish that
stayed. A menu with a broken lock is still saved, with the replacement unlocked. **Without `--keep`,
a save writes five columns, and any locks in the old file are gone.**

The search for room has [two limits](#how-far-it-goes-to-hold-a-lock).

## The kitchen's files
All four files are UTF-8 text. Names ignore capitals and spacing, and in the .txt files a line that
starts with `#` is a comment.

**kitchen.txt** has a section for each day that the kitchen is open, and one for each group.

    [rotation]
    weeks: 3
    meals: lunch
    # For all three weeks.
    budget: 600.00

    [allergens]
    - celery
    - milk: dairy, lactose

    [Monday]
    oven: 180 min
    stove: 300 min

    [group No milk]
    diners: 4
    avoids: milk

The budget is for one whole turn of the rotation. A group with no restrictions says
`avoids: nothing`. A group's name can't have a comma.

Every allergen that the files mention has to be under `[allergens]`, so a misspelling is an error.
Other words for an allergen go after its colon. On a line of its own, such a word would be a
different allergen, which nobody avoids. A vague word such as `nuts` can go after several.

The files are refused if the name that begins a line differs only by a final "s" or "es" from any
name on another line, as with `- peanut` and `- peanuts`. **No other synonym is noticed.**

**recipes.txt** gives each recipe for one batch. A line names an ingredient or another recipe, in
`g`, `kg`, `ml`, `l`, `each` or `portions`. A recipe with `meals` is a dish, and makes portions.

    [Celery soup]
    makes: 30 portions
    meals: lunch
    stove: 40 min
    - 6 l Stock
    - 3 kg Potato

    [Stock]
    makes: 12 l
    stove: 60 min
    - 500 g Celery

**prices.csv** has every ingredient, with the supplier that it's bought from.

    ingredient,supplier,pack,price
    Celery,Hill Farm,1 kg,1.80
    Potato,Hill Farm,25 kg,16.00

**declarations.csv** has what the suppliers declare. Write `none` for no allergens, and put `;`
between several. "May contain" always counts as "contains". An ingredient is *undeclared* if there's
no row for it from its own supplier, or `contains` is blank. Its trail still names what that row says
it may contain, as in `undeclared; may contain peanut`. A declared ingredient whose whole name is
under `[allergens]` contains that allergen, whatever its row says.

    ingredient,supplier,contains,may contain
    Celery,Hill Farm,celery,
    Potato,Hill Farm,none,

A declaration that matches nothing in prices.csv is refused if it would match but for a final "s" or
"es" on its ingredient, its supplier or both, as with `Kidney bean` for `Kidney beans`. **No other
misspelling is refused.**

So every answer ends with a list headed "Not used", if there's anything to put in it. It has each
other declaration that matches nothing in prices.csv, and each recipe that has no `meals` and goes
into no other.

## How the search works
Each group gets one dish at each meal. Ingredients are scaled to the portions. Each batch that's
begun takes its full oven and stove time, and so do the batches of the recipes inside it. Groups that
have the same dish at a meal share its batches. A day's times are simply added up, so for two ovens
or four burners, give their minutes in total.

Around any locked rows, the search first serves as many portions as it can to the allergic groups,
and then as many as it can to the groups that avoid nothing. One allergic portion outranks any
number of others, since a cook can buy those in. With `--keep`, it next changes as few rows as it
can. Then it looks for variety, and then for a lower cost. A group's repeat of a dish scores 1 /
(days apart)², counting across weekends and into the next turn of the rotation. Each dish that's
cooked for a meal scores 1/25, so groups tend to eat together.

It's a local search, and may miss the best plan. When the limits are very tight, another `--seed`
may leave fewer gaps or change many fewer rows. A gap's reasons only say why nothing fits beside the
menu that's printed, so another menu might fill it, even for an allergic group. But a day does take
another day's menu if that fits, keeps its locked dishes and feeds more allergic diners, or as many
of them and more of the others.

Six weeks of three meals for 12 groups, from 300 dishes, take a few seconds. Mending is often
quicker than planning. It takes about twice as long when the limits are very tight, and longer still
if locks have to give way.

With more than 20 groups, most of the search's tries change only a few of them. Six weeks of three
meals for 150 groups, from the example's dishes, take about two seconds to plan and six to mend, and
twice the groups take about twice as long. It can take twice that again if the kitchen can't feed
everyone or hold every lock, and longer with hundreds of dishes.

### How far it goes to hold a lock
Before a lock gives way to allergic diners, their unlocked dishes are all chosen again to make room
for it. So if some menu holds every lock and feeds every allergic diner, every lock holds, on any
seed. Two limits remain:
- At each meal, every choice of dishes is tried for up to three allergic groups with 27 safe dishes
  each, or four with 11. (The groups times their combinations must be within 60,000.) Past that,
  only the most promising are, and very tight limits can still break a lock that could have held.
- If no such menu exists, the search may not find the largest set of locks that can hold together.
  Another seed, or other unlocked rows in the file, can then keep more or fewer. Mending the result
  again can break more, if that search finds a way to feed more allergic diners.

## What's proved, and what's tested
A rule that's proved holds for every kitchen, and the compiler checks the proof. A rule that's only
tested has held for the kitchens that were tried.

### What's proved
These are proved, given the recipes, prices, declarations and limits as they were read:
- No group has a dish with something that it avoids at any depth, and no allergic group has one with
  an undeclared ingredient. A dish is only served at its own meals.
- A dish's cost and its oven and stove time are just what its recipes and prices give, rounded up to
  a cent and to whole batches. src/bulk.stet states that arithmetic.
- Those costs add up to the total, and the total is within the budget. Those times fit in each day's
  oven and stove time.
- A gap is left only if each dish for that meal is unsafe, or needs more money or time than is left.
  Every gap is found.
- An allergic group has a gap only if no dish could be added there even with every meal of the
  groups that avoid nothing taken off the whole rotation.
- Each step of a trail is a line of a recipe, and there's a trail to every place where an ingredient
  goes in.

The rules above hold for a mended plan too. These are proved, given a saved menu as it was read:
- A check finds no problem just when every group has a safe dish for every meal, within the budget
  and each day's equipment. The cost that it gives counts every dish, except one at the wrong meal.
- A menu that passes the check is kept whole, whatever the seed.
- No row is changed if its old dish could simply be put back in the new menu.
- An allergic group's lock is broken only if its dish couldn't be served even with nothing else on
  the menu but the allergic groups' locks that stayed.
- Any other lock is broken only if its dish couldn't be served even with nothing else on the menu
  but the locks that stayed and the allergic groups' meals, **locked or not**.
- The locks that are found to be broken are just the locked rows whose dish isn't served. Printing
  their marks and their count, and the exit code, are only tested.

The proofs about gaps, changes and locks try one dish at a time, beside the dishes that the search
chose. They don't show that choosing other dishes wouldn't make room. So it's only tested that an
allergic group's unlocked dishes change to make room for another group's lock.

Two steps of reading the files are proved too:
- A list of allergens that's accepted has only known names, and keeps all that each name stands for.
  A blank list is told apart from "none".
- An ingredient is declared only by its own supplier's row. Declared or not, it keeps all the
  allergens that were read from that row.

The search goes on until its menu meets the rules about gaps, changes and locks. It isn't proved
that it always ends with an answer. No proof covers printing or saving that answer.

### What's only tested
These are only tested, by examples and against a slow model on random kitchens:
- The rest of the files is read correctly: lines and cells, numbers and units, the `[allergens]`
  section, and matching names.
- Good files are accepted, mistakes and quantities that are too large are refused, and unused
  declarations and recipes are listed.
- Everything that's printed is right, and so is the exit code. The model reads the menu from the
  printed plan, and works out each figure, each trail and each reason for a gap for itself.
- A saved menu reads back the same, a check lists the right problems, and a mend lists the right
  changes.
- Just the locked dishes that stayed are saved as locked, and a `locked` column with no lock in it
  makes no difference to the plan.
- Every lock holds if some menu holds them all and feeds everyone, and no other dishes for the
  unlocked rows would have saved a lock.
- When the locks can't all hold, as many do as if the file had no other rows. That's tried only on a
  fixed set of kitchens.
- A save never replaces a file that isn't a menu or that changed during the run, and one that fails
  leaves the file as it was. If the disk fails a save's last step, the old file is put back, which a
  disk that goes on failing can prevent.
- Every allergen in an ingredient's own row is named in the trace of each dish that it's in, and
  each trail is a shortest one.
- No day would do better with another day's menu. Tests also measure how long the search takes, how
  few gaps it leaves, how few rows it changes and how well it spaces repeats.

That no recipe contains itself, and that no number overflows, is checked on every run.

## Working on the program
src/main.stet is the command, and each module begins by saying what it's for. src/rotation.stet
holds a menu that's always safe and within its limits. src/search.stet gives the stages of a plan
and a mend, with the claims about their answers. Most lemmas are in src/proofs/, and
[NOTES.md](NOTES.md) lists the rules that must always hold.

The tests in src/commands/ run whole commands, src/model.tests and the files named after it hold the
slow model, and the scripts in test/ try the built program. `stet prove --thorough` proves the
claims, and `stet test --thorough --scripts` runs all the tests, including this page's examples.
