# Dishes

[Chicken pie]
makes: 30 portions
meals: lunch
oven: 45 min
- 2.5 kg Chicken
- 2 l Cream sauce
- 1.5 kg Pastry

[Cottage pie]
makes: 30 portions
meals: lunch
oven: 40 min
- 3 l Meat sauce
- 4 kg Mash

[Fish pie]
makes: 30 portions
meals: lunch
oven: 40 min
- 2.5 kg Cod
- 1.5 l Cream sauce
- 4 kg Mash

[Cheese flan]
makes: 30 portions
meals: lunch
oven: 35 min
- 1.5 kg Pastry
- 24 each Egg
- 1 kg Cheddar

[Roast chicken]
makes: 30 portions
meals: lunch
oven: 75 min
- 4 kg Chicken
- 5 kg Potato
- 2 kg Carrot

[Baked cod]
makes: 30 portions
meals: lunch
oven: 30 min
- 3 kg Cod
- 5 kg Potato

[Bolognese]
makes: 30 portions
meals: lunch
stove: 15 min
- 3 l Meat sauce
- 2.5 kg Pasta

[Pesto pasta]
makes: 30 portions
meals: lunch
stove: 15 min
- 2.5 kg Pasta
- 750 g Pesto

[Chicken curry]
makes: 30 portions
meals: lunch
stove: 45 min
- 3 kg Chicken
- 400 g Curry paste
- 30 portions Boiled rice

[Bean chilli]
makes: 30 portions
meals: lunch
stove: 35 min
- 3 kg Kidney beans
- 2.5 kg Tomatoes
- 30 portions Boiled rice

[Lentil soup]
makes: 30 portions
meals: lunch
stove: 40 min
- 1.5 kg Lentils
- 6 l Stock

# Recipes that only go into others

[Stock]
makes: 12 l
stove: 60 min
- 12 l Water
- 1 kg Onion
- 1 kg Carrot
- 500 g Celery

[Cream sauce]
makes: 4 l
stove: 20 min
- 2 l Stock
- 2 l Milk
- 250 g Butter
- 250 g Flour

[Meat sauce]
makes: 6 l
stove: 50 min
- 4.5 kg Beef mince
- 2.5 kg Tomatoes
- 1 l Stock

[Pastry]
makes: 1.5 kg
- 1 kg Flour
- 500 g Butter

[Mash]
makes: 8 kg
stove: 30 min
- 8 kg Potato
- 250 g Butter

[Boiled rice]
makes: 60 portions
stove: 25 min
- 4 kg Rice
