MMMMM----- Recipe via Meal-Master (tm) v8.05

      Title: Porridge
 Categories: Breakfast
      Yield: 4 servings

      2 c  Rolled oats
      1 l  Milk
           Salt

  Simmer for ten minutes, stirring.

MMMMM

MMMMM----- Recipe via Meal-Master (tm) v8.05

      Title: Chicken Pie
 Categories: Main dish
      Yield: 6 servings

      2 lb Boneless chicken
           -thighs; diced
      2    Onions; sliced
      2 c  Veloute
           Salt

MMMMM----------------------------LID---------------------------------
    350 g  Shortcrust pastry
      1 lg Egg; beaten

  Brown the chicken and onions, and stir in the sauce.

  Cover with the pastry, brush with egg, and bake at 200 C for 40 minutes.

MMMMM

MMMMM----- Recipe via Meal-Master (tm) v8.05

      Title: Tomato Soup
 Categories: Soups
      Yield: 2 l

      2 cn Tomatoes
      1    Onion; chopped
      1 oz Butter
      1 qt Chicken stock

  Soften the onion in the butter, add the rest, simmer and blend.

MMMMM
