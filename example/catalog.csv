ingredient,case,keeps,density,pieces,also
Butter,10 kg,60,227 g/cup,,
Carrots,10 kg,14,,ea = 80 g,
Chicken thighs,10 kg,7,,,Boneless chicken thighs
Chicken wings,5 kg,90,,,
Eggs,15 dozen,21,,,Egg
Flour,16 kg,180,125 g/cup,,
Milk,12 l,7,,,
Onions,10 kg,30,,ea = 150 g,Onion
Rolled oats,10 kg,180,90 g/cup,,
Tomatoes,6 kg,forever,,can = 400 g,
Water,tap,,,,
