# Reviews

## 2027-01-06: after locks were added (71bc3e5)
I read the code and its claims, and tried the built program on:
- 10,793 generated kitchens, each built around a full menu that passes the check and holds every
  lock (bug 1). No unsafe dish was served, and just the locked dishes that stayed were saved as locked.
- 800 variations of example/, with and without the menu's unlocked rows (bug 2)
- menus with a BOM, CRLF, tabs, semicolons, `locked` first or twice, a row cut short, the same
  content twice, and names with quotes, commas, tabs and `** GAP **`
- reading a menu from a pipe, and saving through links, onto a folder and onto a link to prices.csv
- a million diners, and 52 weeks of 300 dishes with all 13,104 rows locked (16 s on tight limits)

### Bug 1: a lock is broken though every lock fits with everyone fed
kitchen.txt and recipes.txt, side by side:

    [rotation]               [Pie]
    weeks: 1                 makes: 10 portions
    meals: lunch, supper     meals: lunch, supper
    budget: 500.00           oven: 60 min
    [allergens]              - 4 kg Beans
    - peanut                 [Roast]
    [Monday]                 makes: 60 portions
    oven: 465 min            meals: lunch, supper
    stove: 0 min             oven: 45 min
    [group Hall]             - 39 kg Beans
    diners: 54               [Bake]
    avoids: nothing          makes: 30 portions
    [group Nut-free]         meals: lunch, supper
    diners: 7                oven: 30 min
    avoids: peanut           - 42 kg Beans

The one row of prices.csv is `Beans,Mill,1 kg,2.00`, and that of declarations.csv is
`Beans,Mill,none,`. Run `menu plan . --keep menu.csv --save menu.csv` on:

    week,day,meal,group,dish,locked
    1,Monday,lunch,Hall,Roast,yes
    1,Monday,supper,Hall,Pie,yes
    1,Monday,lunch,Nut-free,Roast,
    1,Monday,supper,Nut-free,Pie,

**The right answer** keeps both locks, and gives Nut-free the Bake at both meals. That takes
45 + 360 + 30 + 30 = 465 minutes, and `menu check` says `Problems: 0. Cost 152.60 of 500.00.` The
ticket says that the other rows make room, "however many must change". None of the exceptions in
rule 14 of NOTES.md applies. Nor does its first open question, since nobody need go without.

**The program** keeps both unlocked rows, breaks the promise, saves that row without its lock, and
exits with 0:

    Changes: 1
      Week 1, Monday, supper, Hall: Pie -> Bake (no room)

It does so on 91 of the seeds from 1 to 100, including the default, and on 89 if the file has only
the two locked rows. A lock was lost on 24 of the 10,793 generated kitchens.

### Bug 2 (minor): when the locks don't all fit, unlocked rows in the file cost another lock
Save `menu plan example`, add a `locked` column, and lock all 15 rows of Main hall. In kitchen.txt,
set the budget to 300, Monday's stove to 170, Tuesday's oven to 70 and its stove to 200, and
Thursday's stove to 270. Mend with `--keep`.

**The right answer** holds at least 10 locks. The program does hold 10, with every allergic diner
fed, once the unlocked rows are deleted from the file. README.md said that as many hold "as if the
file had no other rows". That plan has three gaps for Main hall, but the ticket keeps a lock "even
if that leaves a gap".

**The program** holds 9, and gives up the Bolognese on week 3's Tuesday as well. The full file holds
one fewer on 8 of the seeds from 1 to 10, including the default.

### For the owner to decide
I saw each of these. README.md or NOTES.md names all but the last.
1. **Should a mistyped declaration fail a check?** With `Kidney bean,Mill Foods,none,peanut` added to
   example/, Bean chilli is still safe for Nut-free. A check says `Problems: 0` and exits with 0,
   and only lists the row under "Not used".
2. **A file that's cut short can lose an allergy.** Without its last six bytes, example/kitchen.txt
   ends in `avoids: milk`. Bolognese, which may contain egg, is then safe for "No milk or egg".
   A Pesto row that's cut after `walnut,` loses its peanuts in the same way.
3. **A synonym on its own line protects nobody.** With `- groundnut` listed apart from `- peanut`,
   rice that may contain groundnut is safe for Nut-free.
4. **An old "none" covers a new allergen.** With `- tomato` added, Bean chilli and its Tomatoes are
   safe for a group that avoids tomato.
5. **Should a broken lock stand out?** A locked `Bakd cod` is replaced by Cheese flan, and a locked
   Baked cod on a day with no oven by Bean chilli. Each is one line under "Changes", with exit code
   0, and saving in place erases the promise.
6. **Should allergic diners' meals outrank a lock?** At a budget of 70.00, Main hall's locked Friday
   cod (57.92) becomes a gap so that they can eat. The ticket makes no such exception.
7. **Should `--save` without `--keep` warn before it erases locks?** It does so without a word.
8. **Should `--save` notice that the kept file changed while it planned?** I added six locks to
   menu.csv a second into `--keep menu.csv --save menu.csv`. All six were written over, with exit
   code 0. A large kitchen's run is long enough to do that by hand.
