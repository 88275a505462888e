# Galley

Galley scales a menu to an offshore crew, expanding nested recipes such as stock and pastry. It writes a kitchen sheet for each day, and an order in whole cases for each supply boat.

    stet build -o tmp/galley
    tmp/galley example tmp/plan

That prints a summary, and fills tmp/plan with `kitchen-DATE.txt`, `order-DATE.csv` and `galley-summary.txt`. A later run replaces the whole folder, but refuses to if other files are in it.

The exit code is 1 if a meal would go short, 2 for mistakes in the input, and 3 if the plan couldn't be saved. Shortages and mistakes are listed, and nothing is written.

## The input folder
[example/](example) has one of everything. Each CSV file has a header row, and may have a `note` column. Dates are written 2027-03-01, and numbers as 2, 0.5 or 1 1/2.

| File | Columns, with the optional ones in italics |
|-|-|
| menu.csv | date, meal, recipe, *per_head*. That's 1 serving unless it says otherwise, as in `1/2`, `250 ml` or `2 ea`. |
| crew.csv | date, heads |
| boats.csv | date, boat. List only the boats that you can still order for. |
| stores.csv | ingredient, amount such as `12 kg`, use_by (a date or `forever`) |
| catalog.csv | ingredient, case, keeps, *density*, *pieces*, *also* |

In the catalog:
- `case` is a size such as `25 kg` or `24 cans`. Write `tap` for what's never ordered, such as water, or `made` to give a recipe a density, pieces or other names.
- `keeps` is in days from the boat's date, or is `forever`.
- `density` is a weight per volume, such as `1.03 g/ml` or `125 g/cup`.
- `pieces` gives sizes, such as `ea = 150 g; can = 400 ml`.
- `also` lists other names, separated by semicolons.

The files in recipes/ are in Meal-Master's format, with the quantity in columns 1 to 7, the unit in 9 and 10, and the ingredient from 12. A dash continues the line before, and a second list may start in column 42. An ingredient that has a recipe's title is that recipe.

    MMMMM----- Recipe via Meal-Master (tm) v8.05
          Title: Chicken Pie
          Yield: 6 servings

          2 lb Boneless chicken
               -thighs; diced
        350 g  Shortcrust pastry

      Cover the chicken with the pastry, and bake.
    MMMMM

The units are `mg cg dg g kg oz lb`, `ml cb cl dl l dr pn ds t ts T tb fl c pt qt ga` (US sizes), `ea sm md lg cn pk ct bn sl`, and `x` for so many per serving. Yields and CSV files can also spell them out, and use `dozen` and `servings`.

## How it orders
Cargo can be used from the day after its boat through its last day. A meal orders from the last boat before it, and food that expires first is used first. Stores are kept back for meals that no boat can reach, so follow each sheet's "Take out" list. Each boat in turn carries the fewest cases that will do. [NOTES.md](NOTES.md) has the finer rules.

## What's proved and what's tested
Proved, for each food's ledger, from which the sheets and orders are copied:
- No meal draws on food that arrives on its day or later, or that expires before it.
- The ledger holds just the stores and whole cases from the boats, and no food in it is drawn twice.
- A meal's draws and its recorded shortage add up to exactly the amount that was worked out for it.

Also proved:
- Adding, multiplying and dividing fractions is exact, and rounding an amount up to cases gives the fewest that cover it. That a common factor divides evenly is checked on every call.
- The unit conversion refuses to go between weight and volume when it's given no density.
- The output folder is only replaced after the check for other files has passed. The check itself is only tested.

Only tested:
- Reading the files, the sizes of units, matching names, and expanding and scaling recipes.
- That a meal goes short only if it must, and that no boat could carry a case less. These are compared with an exhaustive model on small cases.
- Refusing a plan that has a shortage, and copying the ledgers into sheets and orders.
- That a crash or a second run leaves one whole plan.

test/year.py plans a year of 2,000 recipes and 600 foods, which takes about 6 seconds and 350 MB, and checks every order by separate arithmetic.
