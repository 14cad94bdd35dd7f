ingredient,supplier,pack,price
Beef mince,Hill Farm,1 kg,8.40
Butter,Vale Dairy,250 g,2.10
Carrot,Hill Farm,10 kg,7.50
Celery,Hill Farm,1 kg,1.80
Cheddar,Vale Dairy,2.5 kg,18.75
Chicken,Hill Farm,1 kg,6.20
Cod,Harbour Fish,1 kg,11.00
Curry paste,Corner Market,500 g,4.80
Egg,Hill Farm,30 each,6.60
Flour,Mill Foods,16 kg,13.60
Kidney beans,Mill Foods,2.5 kg,3.90
Lentils,Mill Foods,5 kg,11.50
Milk,Vale Dairy,2 l,1.70
Onion,Hill Farm,10 kg,8.00
Pasta,Mill Foods,3 kg,4.20
Pesto,Mill Foods,1 kg,9.90
Potato,Hill Farm,25 kg,16.00
Rice,Mill Foods,5 kg,8.50
Tomatoes,Mill Foods,2.5 kg,3.20
Water,Tap,1 l,0
