# Galley

Galley is a command for the cook on an offshore platform. You give it your recipes, a menu, each day's head count, the stores on hand and the dates of the supply boats. It scales every dish to the crew, along with the stocks and pastries that go into it. Then it writes a kitchen sheet for each day, and an order in whole cases for each boat, so that no meal relies on food that hasn't come or has expired.

## Making a plan
Build Galley once, from this folder.

```sh
stet build -o tmp/galley
```

Then give it the folder that holds your files, and a folder for the plan. [example/](example) has a week's menu to try it on.

```console
$ tmp/galley example tmp/plan
Planned 9 meals.

Date        Boat           Foods  Cases
2027-02-27  Northern Skua      9     16
2027-03-05  Sea Tern           5      9

These have no quantity, so nothing was ordered for them. Check them by hand.
Salt  in Porridge, Chicken Pie
```

That summary is saved in tmp/plan as `galley-summary.txt`. Beside it is an order for each boat, whose `use_by` tells the supplier how long the food has to keep.

```console
$ cat tmp/plan/order-2027-03-05.csv
date,boat,ingredient,cases,case,use_by
2027-03-05,Sea Tern,Chicken thighs,1,10 kg,2027-03-12
2027-03-05,Sea Tern,Chicken wings,2,5 kg,2027-06-03
2027-03-05,Sea Tern,Milk,2,12 l,2027-03-12
2027-03-05,Sea Tern,Onions,1,10 kg,2027-04-04
2027-03-05,Sea Tern,Tomatoes,3,6 kg,forever
```

Each day's kitchen sheet says what to take out, and gives the recipes at full size.

```console
$ cat tmp/plan/kitchen-2027-03-01.txt
Kitchen sheet for Monday 2027-03-01, 84 on board


Breakfast
=========

Take out
   10.5 l  Milk         from stores, use by 2027-03-02
  1.89 kg  Rolled oats  from stores, use by 2027-06-30

Porridge: make 42 servings (recipe x 10 1/2)
   5 1/4 qt  Rolled oats
     10.5 l  Milk
  as needed  Salt

  Directions, as written for 4 servings:
  Simmer for ten minutes, stirring.
```

A later run replaces the whole folder, but refuses to if other files are in it.

If a meal would go short, or your files have mistakes, Galley lists them and writes nothing. The exit code is 1 for a shortage, 2 for mistakes, and 3 if the plan couldn't be saved. Some mistakes can't be caught, so read the [limits](#limits) before you send an order.

## The input folder
The folder holds your recipes in recipes/, and five CSV files. Each CSV file has a header row, and may have a `note` column. Dates are written 2027-03-01, and numbers as 2, 0.5 or 1 1/2.

| File | Columns, with the optional ones in italics |
|-|-|
| menu.csv | date, meal, recipe, *per_head*. That's 1 serving unless it says otherwise, as in `1/2`, `250 ml` or `2 ea`. |
| crew.csv | date, heads |
| boats.csv | date, boat, *sent*. A boat is open, so that you can still order for it, unless `sent` names its order. |
| stores.csv | ingredient, amount such as `12 kg`, use_by (a date or `forever`) |
| catalog.csv | ingredient, case, keeps, *density*, *pieces*, *also* |

In the catalog:
- `case` is a size such as `25 kg` or `24 cans`. It's the case's whole size, so a supplier's `6/5 lb` is reported, as is any fraction with no whole number before it: write `30 lb`, `0.5 gal` or `1 1/2 kg`. Write `tap` for what's never ordered, such as water, or `made` to give a recipe a density, pieces or other names.
- `keeps` is in days from the boat's date, or is `forever`.
- `density` is a weight per volume, such as `1.03 g/ml` or `125 g/cup`.
- `pieces` gives sizes, such as `ea = 150 g; can = 400 ml`.
- `also` lists other names, separated by semicolons. Inside a name, write a comma for a line's semicolon.

The files in recipes/ are in Meal-Master's format, with the quantity in columns 1 to 7, the unit in 9 and 10, and the ingredient from 12. A dash continues the line before, and a second list may start in column 42 if the first ends by column 40. An ingredient that has a recipe's title is that recipe.

    MMMMM----- Recipe via Meal-Master (tm) v8.05
          Title: Chicken Pie
          Yield: 6 servings

          2 lb Boneless chicken
               -thighs; diced
        350 g  Shortcrust pastry

      Cover the chicken with the pastry, and bake.
    MMMMM

The units are `mg cg dg g kg oz lb`, `ml cb cl dl l dr pn ds t ts T tb fl c pt qt ga` (US sizes), `ea sm md lg cn pk ct bn sl`, and `x` for so many per serving. Yields and CSV files can also spell them out, and use `dozen` and `servings`.

These kinds of line are reported, where reading them would be a guess:

| Line | When | What to do |
|-|-|-|
| `1 l Chicken, stock` | Chicken Stock is a different food or recipe. Any mark or line break just divides words here and in the next row. | Rewrite it, or list "Chicken, stock" under `also` for the one that you mean. |
| `1 c Milk, coconut` | Coconut milk is a different food or recipe. | Rewrite it, or list "Milk, coconut" under `also` for the one that you mean. |
| `Yield: 20-24 servings` | A Yield or Servings line before the first ingredient can't be read, or differs from another. | Give the recipe one yield. |
| `-thighs` | It has nothing straight above it in its own list, and the ingredients under its heading have both a second list and blank lines between them. | Remove the blank lines. |
| `6 Rolls` | The number is above 1, and the yield of Rolls doesn't count pieces. | Give the line a unit, or Rolls a yield such as `12 rolls`. |
| `Scant 2 lb beef.` | It opens a paragraph of directions with its number and unit in the columns, and beef is bought but isn't among that recipe's ingredients. | List the beef as an ingredient. |

## Replanning around orders that are sent
1. When an order goes ashore, copy it into a folder sent/ in the input folder.
2. Put the file's name in that boat's `sent` cell in boats.csv. Files that no boat names are ignored.
3. Change the head counts or the menu, and run Galley again. For a delay, change the date in boats.csv only. The food keeps no longer for it.
4. **Leave eaten meals on the menu for as long as their sent boat is listed.** If you take one off, Galley counts its food again, and a later meal can go short with no warning.
5. **Once a boat's cargo is counted in stores.csv, take the boat off the list,** or its food is counted twice. Take the eaten meals off the menu at the same time.

This marks the first order from above as sent, in a copy of the example, and plans for 150 on board on 8 March.

```console
$ mkdir -p tmp/week/sent
$ cp -R example/. tmp/week
$ cp tmp/plan/order-2027-02-27.csv tmp/week/sent/
$ printf '%s\n' date,boat,sent '2027-02-27,Northern Skua,order-2027-02-27.csv' '2027-03-05,Sea Tern,' > tmp/week/boats.csv
$ sed 's/03-08,91/03-08,150/' example/crew.csv > tmp/week/crew.csv
$ tmp/galley tmp/week tmp/new-plan
Planned 9 meals.

Date        Boat                  Foods  Cases
2027-02-27  Northern Skua (sent)      9     16
2027-03-05  Sea Tern                  5     12

These have no quantity, so nothing was ordered for them. Check them by hand.
Salt  in Porridge, Chicken Pie
```

A sent boat brings exactly its file's rows, which you may edit, or annotate under `note`. A row is `cases` times its own `case`, and can be used from the day after the date in boats.csv through its `use_by`. The file's `date` and `boat` cells are ignored. A food may go by any of its names and have several rows, `cases` may be 0, and a file may have only its header.

A sent boat gets no order file, and sent/ can't be the output folder. The summary marks the boat "(sent)", and lists any whole cases that the sheets leave unopened:

    Sent, but never opened:
    2027-03-03 Skua: 2 x 12 l Milk, use by 2027-03-08

## Allowing for late boats
`--late N` plans for every boat, open or sent, to come on its date or up to N days after it. N is a whole number from 0 to 30, and anything else is refused with exit code 2. With `--late 2`, cargo from the boat of 5 March is first used on 8 March, and the meals of 6 and 7 March are fed from the stores or an earlier boat. If they can't be, the shortage says "the boat of 2027-03-05 may be late".

In the example, that moves three cases to the first boat. Every boat's date is still shown as it is in boats.csv.

```console
$ tmp/galley --late 2 example tmp/late-plan
Planned 9 meals.
Allows for boats up to 2 days late.

Date        Boat           Foods  Cases
2027-02-27  Northern Skua      9     19
2027-03-05  Sea Tern           4      6

These have no quantity, so nothing was ordered for them. Check them by hand.
Salt  in Porridge, Chicken Pie
```

The cases are those that you'd get by moving every boat's date on by N days, except that **food keeps no longer for it,** since the boat may be on time. Milk that keeps 4 days from the boat of 5 March is only used on 8 and 9 March, and food that keeps N days or less is never ordered.

## Limits
In each of these cases Galley exits with 0, and the order may be wrong. Check for them when you add a recipe or change a file.

**Dates and replanning**
- Galley doesn't know today's date. An open boat whose date has passed still gets an order, and the meals rely on it. Mark that boat as sent, or take it off the list.
- Sent food is counted twice if it's also in stores.csv, or if the meal that ate it is off the menu. [The steps for replanning](#replanning-around-orders-that-are-sent) avoid both.
- A run replaces any file in the output folder that's named like a plan's, even an order that you've edited. Edit the copy in sent/ instead.

**Numbers, units and CSV files**
- A ditto mark (`"`) in a CSV file opens a quoted cell, which runs on to the next one. With ditto marks under `note` on two rows of menu.csv, the second meal is never planned.
- `ct` is a carton and `t` is a teaspoon, in CSV files too. They never mean a count or a tonne, so write `30 ea` or `1000 kg`.
- `11/2` is 5 1/2, so leave the space in `1 1/2`.
- Only the catalog's `case` refuses `6/5 lb`. Anywhere else, including a sent order's `case`, that's a fraction, and means 1 1/5 lb.

**Notes and directions.** A note is whatever follows an ingredient's name after a comma, a semicolon or a bracket.
- Nothing in a note or a direction is ordered. "Salt, pepper" orders only salt, "Butter; plus 2 tb for the tin" leaves out the 2 tb, and "Topping: 2 Eggs" orders no eggs.
- "2 eggs" in a note is reported, but "2 eggs—beaten", "2 beaten eggs" and "2 tbs sugar" aren't.
- A size in a note is ignored. `1 cn Tomatoes (2.5 kg)` orders a can of the size that the catalog gives.
- "Per person" is only a note, so `1 Egg, per person` is one egg for the whole recipe. Use the unit `x`.
- `-OR-` only continues the note above it. Between "Butter; soft" and "Margarine", it orders both.
- A paragraph whose lines don't open with numbers may be taken for directions. That happens to "Sugar 500 g" and "Sugar, one cup", and to names with no quantity under a line such as "To serve" that has no colon.
- "Scant 2 l stock." in the directions isn't reported if the stock is a recipe, as it would be for a bought food.

**Names**
- A longer name is only noticed if the line has just its words. "Onion, green" orders onions though the catalog has Green onions, and "Milk, coconut, canned" orders milk though it has "Coconut milk, canned". List the line's wording under `also`.
- A file that isn't wholly UTF-8 is read as Latin-1. So from a DOS or old Mac file, or one that mixes encodings, an accent or a long dash may be misread, and hide a longer name.

**Yields**
- Only a yield's first amount is used. "500 g x 4" is read as 500 g, and "1 lb (plus 8 oz)" and "1 lb eight oz" as 1 lb.
- Most words that aren't units count pieces. So a yield of "2 pans (24 rolls)", "2 trays of 12 rolls" or "2 dz rolls" is two pieces, and "6 Rolls" then makes three batches. Write "24 rolls".
- "1 Roll" is a whole batch unless the yield counts pieces.
- A Yield or Servings line after the first ingredient is only a direction. It's neither used nor checked.

**Layout**
- If a recipe has lost its end line, and the next its start line, the first may take on the second's ingredients. That's only reported if the second title has a Categories, Yield or Servings line straight under it.
- A continued line at the top of the second list continues the end of the first, and never an ingredient above its heading.
- A continued line in the second list may be read as part of the first list's text, if that runs to within three blanks of it. In this layout and the one before, Chicken could be ordered where Chicken thighs was meant.

## How it orders
Cargo can be used from the day after its boat, or N days after that with `--late N`, through its last day. A meal orders from the last open boat whose cargo has come by then, and food that expires first is used first: on a tie the stores, then the earlier boat, then the earlier row. Stores and sent cargo are kept back for meals that no open boat can reach, so follow each sheet's "Take out" list. Each open boat in turn carries the fewest cases that will do, counting the stores and all sent cargo, even what comes after it. [NOTES.md](NOTES.md) has the finer rules.

## What's proved and what's tested
What's proved has been checked by the compiler for every possible input. What's only tested has been tried on samples, and could still be wrong for others. In short, the arithmetic and the sharing out of food are proved, and reading your files and writing the sheets are only tested.

### Proved
These hold for every plan, given the amounts, dates and foods that Galley has read and worked out for each meal. Programmers will find them on `Plan` in src/plan.stet.
- No meal uses food that arrives on its day or later, or that has expired. With `--late N`, no meal uses a boat's cargo until more than N days after that boat's date.
- Each meal takes out exactly the amount that was worked out for it, so there's no plan in which one goes short.
- The meals take no more than the stores hold, or than is on each boat's order, and what they take keeps its own use-by date.
- Each row of a sent order brings exactly its cases, on the date of a sent boat.
- An open boat's order is what the meals take from that boat, rounded up once to the catalog's whole cases. Its use-by dates count from the boat's date, whatever `--late` is.

These are proved too:
- Fractions are added, multiplied and divided exactly. That reducing one leaves no remainder is checked on every call.
- Changing units never changes the amount of food, going by Galley's table of units and your densities and piece sizes. That covers a sent row's case, and a bought ingredient's quantity unless its unit is `x`.
- Weight and volume are never converted without a density, even by way of a can or a piece, and a food has no density if you left that cell empty.
- Unless a mistake is reported, each dish has a recipe, and every line that was read as one of its ingredients is kept, in nested recipes too. A line with a quantity is matched to a bought food, a recipe or a food on tap.
- A number with no unit is that share of a nested recipe's batch, and never more than one batch, unless that recipe's yield was read as pieces.
- Galley only writes to disk to save a plan that it has made. Once it has begun to read your files, it only exits with 0 if that plan was saved.
- The output folder is only replaced after it was found to be missing, to be empty, or to hold a summary and only files that are named like a plan's.

### Only tested
**Reading your files and `--late` is only tested.** That includes the sizes of the units, matching a name to the right food or recipe, joining continued lines, reading yields, and telling ingredients from notes and directions. It also includes giving each sent file to its own boat, refusing two boats on one date, and stopping for a mistake in any file. The tests move sample lines through the columns, and compare generated layouts, names and yields with simple models.

**Working out what each meal needs is only tested.** Scaling to the crew and expanding nested recipes are compared with a simple model. Amounts per serving, the number of batches that other lines and dishes come to, and that no meal is dropped on the way to the plan are tested on samples and generated menus.

**That the plan is the best one is only tested.** On small cases, with and without sent cargo and late boats, the tests try every way of sharing out the food. They check that a meal only goes short if it must, and that no boat could carry a case less. Other tests check which food is used first, which sent cases are never opened, and the reason that's given for a shortage. They also check that marking an order as sent leaves the others alone, and that `--late` orders what moving the boats would, where that relies on no expired food.

**Writing the sheets and orders is only tested.** The tests read the saved files back and compare them with a model. They check which names count as a plan's, that sent/ is refused as the output folder, and that a crash or a second run leaves one whole plan. A file that you add to the output folder while the sheets are being written is kept. One that's added after that, in the moment before the folder is replaced, is lost.

To run the proofs and the tests, use `stet prove --thorough` and then `stet test --thorough --scripts`. Among the scripts, test/readme.py runs the examples on this page. test/year.py plans a year of 2,000 recipes and 600 foods, which takes 6 to 15 seconds and about 360 MB, and checks every order by separate arithmetic.
