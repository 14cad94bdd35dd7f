[rotation]
weeks: 3
meals: lunch
budget: 600.00

[allergens]
- celery
- egg: eggs
- fish
- gluten: wheat, barley, oats
- milk: dairy, lactose
- mustard
- peanut: peanuts
- soy: soya
- tree nuts: almond, hazelnut, walnut

[Monday]
oven: 180 min
stove: 300 min

[Tuesday]
oven: 180 min
stove: 300 min

# The oven is booked for the cookery class.
[Wednesday]
oven: 0 min
stove: 240 min

[Thursday]
oven: 180 min
stove: 300 min

[Friday]
oven: 120 min
stove: 150 min

[group Main hall]
diners: 48
avoids: nothing

[group Nut-free]
diners: 4
avoids: peanut, tree nuts

[group Coeliac]
diners: 3
avoids: gluten

[group No milk or egg]
diners: 2
avoids: milk, egg
