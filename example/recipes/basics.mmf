MMMMM----- Recipe via Meal-Master (tm) v8.05

      Title: Chicken Stock
 Categories: Basics
      Yield: 2 quarts

      2 lb Chicken wings
      1    Onion; halved
      2    Carrots
  2 1/2 qt Water

  Simmer for three hours, skimming often, and strain.

MMMMM

MMMMM----- Recipe via Meal-Master (tm) v8.05

      Title: Veloute
 Categories: Basics, Sauces
      Yield: 3 cups

      4 tb Butter                              3 c  Chicken stock; hot, and
    1/2 c  Flour                                    -well skimmed

  Cook the flour in the butter, and whisk in the stock.

MMMMM

MMMMM----- Recipe via Meal-Master (tm) v8.05

      Title: Shortcrust Pastry
 Categories: Basics
      Yield: 500 g

    320 g  Flour
    160 g  Butter; cold
      2 tb Water

  Rub the butter into the flour, bind with the water, and chill.

MMMMM
