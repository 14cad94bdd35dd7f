ingredient,supplier,contains,may contain
Beef mince,Hill Farm,none,
Butter,Vale Dairy,milk,
Carrot,Hill Farm,none,
Celery,Hill Farm,celery,
Cheddar,Vale Dairy,milk,
Chicken,Hill Farm,none,
Cod,Harbour Fish,fish,
Egg,Hill Farm,egg,
Flour,Mill Foods,wheat,soya
Kidney beans,Mill Foods,none,
Lentils,Mill Foods,none,wheat; barley
Milk,Vale Dairy,milk,
Onion,Hill Farm,none,
Pasta,Mill Foods,wheat,egg
Pesto,Mill Foods,milk; walnut,peanuts
Potato,Hill Farm,none,
Rice,Mill Foods,none,
Tomatoes,Mill Foods,none,
Water,Tap,none,
