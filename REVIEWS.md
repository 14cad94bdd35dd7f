# Reviews

## 2027-01-06: after locks were added (71bc3e5)
I read the code and its claims, and tried the built program on:
- 10,793 generated kitchens, each built around a full menu that passes the check and holds every
  lock (bug 1). No unsafe dish was served, and just the locked dishes that stayed were saved as locked.
- 800 variations of example/, with and without the menu's unlocked rows (bug 2)
- menus with a BOM, CRLF, tabs, semicolons, `locked` first or twice, a row cut short, the same
  content twice, and names with quotes, commas, tabs and `** GAP **`
- reading a menu from a pipe, and saving through links, onto a folder and onto a link to prices.csv
- a million diners, and 52 weeks of 300 dishes with all 13,104 rows locked (16 s on tight limits)

### Bug 1: a lock is broken though every lock fits with everyone fed
kitchen.txt and recipes.txt, side by side:

    [rotation]               [Pie]
    weeks: 1                 makes: 10 portions
    meals: lunch, supper     meals: lunch, supper
    budget: 500.00           oven: 60 min
    [allergens]              - 4 kg Beans
    - peanut                 [Roast]
    [Monday]                 makes: 60 portions
    oven: 465 min            meals: lunch, supper
    stove: 0 min             oven: 45 min
    [group Hall]             - 39 kg Beans
    diners: 54               [Bake]
    avoids: nothing          makes: 30 portions
    [group Nut-free]         meals: lunch, supper
    diners: 7                oven: 30 min
    avoids: peanut           - 42 kg Beans

The one row of prices.csv is `Beans,Mill,1 kg,2.00`, and that of declarations.csv is
`Beans,Mill,none,`. Run `menu plan . --keep menu.csv --save menu.csv` on:

    week,day,meal,group,dish,locked
    1,Monday,lunch,Hall,Roast,yes
    1,Monday,supper,Hall,Pie,yes
    1,Monday,lunch,Nut-free,Roast,
    1,Monday,supper,Nut-free,Pie,

**The right answer** keeps both locks, and gives Nut-free the Bake at both meals. That takes
45 + 360 + 30 + 30 = 465 minutes, and `menu check` says `Problems: 0. Cost 152.60 of 500.00.` The
ticket says that the other rows make room, "however many must change". None of the exceptions in
rule 14 of NOTES.md applies. Nor does its first open question, since nobody need go without.

**The program** keeps both unlocked rows, breaks the promise, saves that row without its lock, and
exits with 0:

    Changes: 1
      Week 1, Monday, supper, Hall: Pie -> Bake (no room)

It does so on 91 of the seeds from 1 to 100, including the default, and on 89 if the file has only
the two locked rows. A lock was lost on 24 of the 10,793 generated kitchens.

### Bug 2 (minor): when the locks don't all fit, unlocked rows in the file cost another lock
Save `menu plan example`, add a `locked` column, and lock all 15 rows of Main hall. In kitchen.txt,
set the budget to 300, Monday's stove to 170, Tuesday's oven to 70 and its stove to 200, and
Thursday's stove to 270. Mend with `--keep`.

**The right answer** holds at least 10 locks. The program does hold 10, with every allergic diner
fed, once the unlocked rows are deleted from the file. README.md said that as many hold "as if the
file had no other rows". That plan has three gaps for Main hall, but the ticket keeps a lock "even
if that leaves a gap".

**The program** holds 9, and gives up the Bolognese on week 3's Tuesday as well. The full file holds
one fewer on 8 of the seeds from 1 to 10, including the default.

### For the owner to decide
I saw each of these. README.md or NOTES.md names all but the last.
1. **Should a mistyped declaration fail a check?** With `Kidney bean,Mill Foods,none,peanut` added to
   example/, Bean chilli is still safe for Nut-free. A check says `Problems: 0` and exits with 0,
   and only lists the row under "Not used".
2. **A file that's cut short can lose an allergy.** Without its last six bytes, example/kitchen.txt
   ends in `avoids: milk`. Bolognese, which may contain egg, is then safe for "No milk or egg".
   A Pesto row that's cut after `walnut,` loses its peanuts in the same way.
3. **A synonym on its own line protects nobody.** With `- groundnut` listed apart from `- peanut`,
   rice that may contain groundnut is safe for Nut-free.
4. **An old "none" covers a new allergen.** With `- tomato` added, Bean chilli and its Tomatoes are
   safe for a group that avoids tomato.
5. **Should a broken lock stand out?** A locked `Bakd cod` is replaced by Cheese flan, and a locked
   Baked cod on a day with no oven by Bean chilli. Each is one line under "Changes", with exit code
   0, and saving in place erases the promise.
6. **Should allergic diners' meals outrank a lock?** At a budget of 70.00, Main hall's locked Friday
   cod (57.92) becomes a gap so that they can eat. The ticket makes no such exception.
7. **Should `--save` without `--keep` warn before it erases locks?** It does so without a word.
8. **Should `--save` notice that the kept file changed while it planned?** I added six locks to
   menu.csv a second into `--keep menu.csv --save menu.csv`. All six were written over, with exit
   code 0. A large kitchen's run is long enough to do that by hand.

## 2027-01-07: a second look at the same code (997466a)
Bugs 1 and 2 above are still open. I read the code, and tried the built program where that review
hadn't:
- 33,524 random kitchens and menus, most with locks, each mended and then mended again. None hung,
  panicked, broke a limit or saved a wrong lock. Those with no lock printed just what the program
  did before there were locks (3f1ca8e).
- 6,000 variations of example/ and 48,234 small kitchens, against the best plan that there is. The
  example always had the fewest gaps, and 440 of the small kitchens didn't (question 10).
- 1,926 larger kitchens of up to 24 groups, built around a known answer, with and without locks. No
  allergic diner went without, and no lock was lost.
- 6,000 rewrites of the CSV files with other separators, quotes, orders and blank rows, which all
  gave the same answers. Of 18,000 random slips in the five files, none panicked, and none made
  more dishes safe except by deleting an allergen.
- UTF-16, Latin-1 and CR-only files, extreme seeds, eight saves at once, and saving to a pipe or a
  device
- a group for each resident of a nursing home (bug 3)

### Bug 3 (minor): a home that lists each resident as a group waits minutes
Copy example/, and change every `meals: lunch` in both .txt files to
`meals: breakfast, lunch, supper`. Set `weeks: 6` and `budget: 20000`, and give all seven days 900
minutes of oven and of stove. Replace the groups with 150 that have `diners: 1`. Of those, 120 avoid
nothing, 10 avoid `peanut, tree nuts`, 10 avoid `gluten` and 10 avoid `milk, egg`. Run
`menu plan . --save menu.csv`, cut the budget to 6000, and run `menu plan . --keep menu.csv`.

**The right answer** comes in seconds. There are only 11 dishes and four diets, and the same diners
in four groups take 0.7 s to plan and 1.4 s to mend. Nothing limits the number of groups or warns
against many, and a group each is the only way to have the plan name who gets which plate.

**The program** takes 85 s to plan and 174 s to mend, and prints nothing meanwhile. Neither plan has
a gap. Twice the groups take about four times as long: four weeks of another kitchen took 8 s for
60 residents, 28 s for 120 and 106 s for 240.

### For the owner to decide
I saw each of these. README.md or NOTES.md allows them.

9. **Should mending a menu that was just mended break more locks?** On 7 of the 33,524 kitchens it
   did, with the same files and seed. In one, five locks became four and then one. Each time more
   allergic diners were fed, so this follows from question 6.
10. **Should a gap's reasons say that another seed may fill it?** They read as final. But 276 of the
    48,234 small kitchens left more allergic diners unfed than the best plan does. In one, 45 of
    them missed a meal on 9 seeds of 20, while the 20 diners who avoid nothing had all of theirs.
    On other seeds, those 20 missed one meal and everyone else ate. A new seed isn't always the
    cure: 163 of the 440 missed the best plan on all 20.
11. **Should mending try more than one seed?** Save `menu plan example --seed 2`. Set the budget to
    292, and oven and stove to 140 and 20 on Monday, 120 and 210 on Tuesday, and 110 and 140 on
    Wednesday. `--keep` changes 33 of the 60 rows, though `--seed 2` feeds everyone with 24 changes,
    the fewest possible. That was the worst of 51 such misses in 4,000 mends of the example.
