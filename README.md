# Galley

Galley scales a menu to an offshore crew, expanding nested recipes such as stock and pastry. It writes a kitchen sheet for each day, and an order in whole cases for each supply boat.

    stet build -o tmp/galley
    tmp/galley example tmp/plan

That prints a summary, and fills tmp/plan with `kitchen-DATE.txt`, `order-DATE.csv` and `galley-summary.txt`. A later run replaces the whole folder, but refuses to if other files are in it.

The exit code is 1 if a meal would go short, 2 for mistakes in the input, and 3 if the plan couldn't be saved. Shortages and mistakes are listed, and nothing is written.

## The input folder
[example/](example) has one of everything but a sent order. Each CSV file has a header row, and may have a `note` column. Dates are written 2027-03-01, and numbers as 2, 0.5 or 1 1/2.

| File | Columns, with the optional ones in italics |
|-|-|
| menu.csv | date, meal, recipe, *per_head*. That's 1 serving unless it says otherwise, as in `1/2`, `250 ml` or `2 ea`. |
| crew.csv | date, heads |
| boats.csv | date, boat, *sent*. A boat is open, so that you can still order for it, unless `sent` names its order. |
| stores.csv | ingredient, amount such as `12 kg`, use_by (a date or `forever`) |
| catalog.csv | ingredient, case, keeps, *density*, *pieces*, *also* |

In the catalog:
- `case` is a size such as `25 kg` or `24 cans`. It's the case's whole size, so a supplier's `6/5 lb` is reported, as is any fraction with no whole number before it: write `30 lb`, `0.5 gal` or `1 1/2 kg`. Write `tap` for what's never ordered, such as water, or `made` to give a recipe a density, pieces or other names.
- `keeps` is in days from the boat's date, or is `forever`.
- `density` is a weight per volume, such as `1.03 g/ml` or `125 g/cup`.
- `pieces` gives sizes, such as `ea = 150 g; can = 400 ml`.
- `also` lists other names, separated by semicolons. Inside a name, write a comma for a line's semicolon.

The files in recipes/ are in Meal-Master's format, with the quantity in columns 1 to 7, the unit in 9 and 10, and the ingredient from 12. A dash continues the line before, and a second list may start in column 42 if the first ends by column 40. An ingredient that has a recipe's title is that recipe.

    MMMMM----- Recipe via Meal-Master (tm) v8.05
          Title: Chicken Pie
          Yield: 6 servings

          2 lb Boneless chicken
               -thighs; diced
        350 g  Shortcrust pastry

      Cover the chicken with the pastry, and bake.
    MMMMM

The units are `mg cg dg g kg oz lb`, `ml cb cl dl l dr pn ds t ts T tb fl c pt qt ga` (US sizes), `ea sm md lg cn pk ct bn sl`, and `x` for so many per serving. Yields and CSV files can also spell them out, and use `dozen` and `servings`.

These kinds of line are reported, where reading them would be a guess:

| Line | When | What to do |
|-|-|-|
| `1 l Chicken, stock` | Chicken Stock is a different food or recipe. Any mark or line break just divides words here and in the next row. | Rewrite it, or list "Chicken, stock" under `also` for the one that you mean. |
| `1 c Milk, coconut` | Coconut milk is a different food or recipe. | Rewrite it, or list "Milk, coconut" under `also` for the one that you mean. |
| `Yield: 20-24 servings` | A Yield or Servings line before the first ingredient can't be read, or differs from another. | Give the recipe one yield. |
| `-thighs` | It has nothing straight above it in its own list, and the ingredients under its heading have both a second list and blank lines between them. | Remove the blank lines. |
| `6 Rolls` | The number is above 1, and the yield of Rolls doesn't count pieces. | Give the line a unit, or Rolls a yield such as `12 rolls`. |
| `Scant 2 lb beef.` | It opens a paragraph of directions with its number and unit in the columns, and beef is bought but isn't among that recipe's ingredients. | List the beef as an ingredient. |

## Replanning around orders that are sent
1. When an order goes ashore, copy it into a folder sent/ in the input folder.

       mkdir -p example/sent
       cp tmp/plan/order-2027-03-01.csv example/sent/

2. Put the file's name in that boat's `sent` cell. Files that no boat names are ignored.

       date,boat,sent
       2027-03-01,Northern Skua,order-2027-03-01.csv
       2027-03-05,Sea Tern,

3. Change the head counts or the menu, and run Galley again. For a delay, change the date in boats.csv only. The food keeps no longer for it.
4. **Leave eaten meals on the menu for as long as their sent boat is listed.** If you take one off, Galley counts its food again, and a later meal can go short with no warning.
5. **Once a boat's cargo is counted in stores.csv, take the boat off the list,** or its food is counted twice. Take the eaten meals off the menu at the same time.

A sent boat brings exactly its file's rows, which you may edit, or annotate under `note`. A row is `cases` times its own `case`, and can be used from the day after the date in boats.csv through its `use_by`. The file's `date` and `boat` cells are ignored. A food may go by any of its names and have several rows, `cases` may be 0, and a file may have only its header.

A sent boat gets no order file, and sent/ can't be the output folder. The summary marks the boat "(sent)", and lists any whole cases that the sheets leave unopened:

    Sent, but never opened:
    2027-03-03 Skua: 2 x 12 l Milk, use by 2027-03-08

## Allowing for late boats
    galley --late 2 FOLDER OUT

`--late N` plans for every boat, open or sent, to come on its date or up to N days after it. N is a whole number from 0 to 30, and anything else is refused with exit code 2. With `--late 2`, cargo from the boat of 5 March is first used on 8 March, and the meals of 6 and 7 March are fed from the stores or an earlier boat. If they can't be, the shortage says "the boat of 2027-03-05 may be late".

Every boat's date is shown as it is in boats.csv, and the summary adds "Allows for boats up to 2 days late."

The cases are those that you'd get by moving every boat's date on by N days, except that **food keeps no longer for it,** since the boat may be on time. Milk that keeps 4 days from the boat of 5 March is only used on 8 and 9 March, and food that keeps N days or less is never ordered.

## Limits
In each of these cases Galley exits with 0, and the order may be wrong. Check for them when you add a recipe or change a file.

**Dates and replanning**
- Galley doesn't know today's date. An open boat whose date has passed still gets an order, and the meals rely on it. Mark that boat as sent, or take it off the list.
- Sent food is counted twice if it's also in stores.csv, or if the meal that ate it is off the menu. [The steps for replanning](#replanning-around-orders-that-are-sent) avoid both.
- A run replaces any file in the output folder that's named like a plan's, even an order that you've edited. Edit the copy in sent/ instead.

**Numbers, units and CSV files**
- A ditto mark (`"`) in a CSV file opens a quoted cell, which runs on to the next one. With ditto marks under `note` on two rows of menu.csv, the second meal is never planned.
- `ct` is a carton and `t` is a teaspoon, in CSV files too. They never mean a count or a tonne, so write `30 ea` or `1000 kg`.
- `11/2` is 5 1/2, so leave the space in `1 1/2`.
- Only the catalog's `case` refuses `6/5 lb`. Anywhere else, including a sent order's `case`, that's a fraction, and means 1 1/5 lb.

**Notes and directions.** A note is whatever follows an ingredient's name after a comma, a semicolon or a bracket.
- Nothing in a note or a direction is ordered. "Salt, pepper" orders only salt, "Butter; plus 2 tb for the tin" leaves out the 2 tb, and "Topping: 2 Eggs" orders no eggs.
- "2 eggs" in a note is reported, but "2 eggs—beaten", "2 beaten eggs" and "2 tbs sugar" aren't.
- A size in a note is ignored. `1 cn Tomatoes (2.5 kg)` orders a can of the size that the catalog gives.
- "Per person" is only a note, so `1 Egg, per person` is one egg for the whole recipe. Use the unit `x`.
- `-OR-` only continues the note above it. Between "Butter; soft" and "Margarine", it orders both.
- A paragraph whose lines don't open with numbers may be taken for directions. That happens to "Sugar 500 g" and "Sugar, one cup", and to names with no quantity under a line such as "To serve" that has no colon.
- "Scant 2 l stock." in the directions isn't reported if the stock is a recipe, as it would be for a bought food.

**Names**
- A longer name is only noticed if the line has just its words. "Onion, green" orders onions though the catalog has Green onions, and "Milk, coconut, canned" orders milk though it has "Coconut milk, canned". List the line's wording under `also`.
- A file that isn't wholly UTF-8 is read as Latin-1. So from a DOS or old Mac file, or one that mixes encodings, an accent or a long dash may be misread, and hide a longer name.

**Yields**
- Only a yield's first amount is used. "500 g x 4" is read as 500 g, and "1 lb (plus 8 oz)" and "1 lb eight oz" as 1 lb.
- Most words that aren't units count pieces. So a yield of "2 pans (24 rolls)", "2 trays of 12 rolls" or "2 dz rolls" is two pieces, and "6 Rolls" then makes three batches. Write "24 rolls".
- "1 Roll" is a whole batch unless the yield counts pieces.
- A Yield or Servings line after the first ingredient is only a direction. It's neither used nor checked.

**Layout**
- If a recipe has lost its end line, and the next its start line, the first may take on the second's ingredients. That's only reported if the second title has a Categories, Yield or Servings line straight under it.
- A continued line at the top of the second list continues the end of the first, and never an ingredient above its heading.
- A continued line in the second list may be read as part of the first list's text, if that runs to within three blanks of it. In this layout and the one before, Chicken could be ordered where Chicken thighs was meant.

## How it orders
Cargo can be used from the day after its boat, or N days after that with `--late N`, through its last day. A meal orders from the last open boat whose cargo has come by then, and food that expires first is used first: on a tie the stores, then the earlier boat, then the earlier row. Stores and sent cargo are kept back for meals that no open boat can reach, so follow each sheet's "Take out" list. Each open boat in turn carries the fewest cases that will do, counting the stores and all sent cargo, even what comes after it. [NOTES.md](NOTES.md) has the finer rules.

## What's proved and what's tested
Proved of every plan, by the claims on `Plan` in src/plan.stet:
- No meal takes out food that arrives on its day or later, or that expires before it. With `--late N`, none takes anything from a boat until more than N days after that boat's date.
- What a meal takes out of each food adds up to exactly the amount that was worked out for it. So there's no plan if a meal would go short.
- The meals take no more than the stores hold, or than is on each boat's order, open or sent. What they take keeps its own use-by date.
- Each row of a sent order brings exactly its cases, on the date of a sent boat.
- An open boat's order is for the catalog's cases, with use-by dates that count from that boat's date, whatever `--late` is. It's what the meals take from that boat, rounded up once to whole cases.

Those proofs cover the planner alone. They begin with what it's given: each meal's needs, the stores, the boats, the sent rows, the catalog and the days allowed for late boats. They end before the plan is written as sheets and orders. It's only tested that the planner is given what your files and `--late` say, and that no two boats share a date. No proof says that a plan is made whenever one is possible.

Also proved:
- Adding, multiplying and dividing fractions is exact. That reducing one leaves no remainder is checked on every call.
- A unit conversion gives exactly the same amount of food, by the table of units and that food's density and piece sizes. It refuses to go between weight and volume without a density, even by way of a piece, and a food has no density if its cell in the catalog is empty.
- Unless a mistake is reported, each dish has a recipe, and each line that was read as one of its ingredients is kept, in nested recipes too. One with a quantity is matched to a bought food, a recipe or a food on tap. That it's the right one is only tested.
- A bought ingredient's quantity is converted exactly, unless its unit is `x`. So is the size of a sent row's case.
- A number with no unit is exactly that share of a nested recipe's batch, and never more than one batch, unless the recipe's yield was read as pieces. Reading the number and the yield is only tested. Most words that aren't units count as pieces, so a yield of `2 pans (24 rolls)` makes "6 Rolls" three batches.
- The command only writes to disk by saving a plan that it made. Once it has begun to read the files, it only exits with 0 if that plan was saved.
- The output folder is only replaced after it was found missing, empty, or holding a summary and only files that are named like a plan's.

Only tested:
- Reading the files and `--late`, giving each sent file to its own boat and no other, the sizes in the table of units, and matching each name to the right food or recipe. That includes telling ingredients from notes and directions, which goes by rules of thumb: sample lines are moved through the columns, and have to be read or reported each time.
- That a line is reported just when its note's opening words, put before its name or after it, spell another name. Generated catalogs and lines are compared with a plain model.
- That each ingredient gets its own continued lines, or the recipe is reported. Generated layouts of two lists and blank lines are compared with a plain model. Sample entries beside headings have to be read the same with a dash at the end as without.
- That the yields before a recipe's first ingredient have to agree, and that a catalog's case like `6/5 lb` is reported, on generated ones.
- That a direction which opens by measuring a food that its recipe lacks is reported, and that other directions aren't.
- Amounts per serving (`x`), how many batches a dish or any other nested line comes to, and that a number up to 1 is accepted.
- Expanding nested recipes, and scaling them to the crew. These are compared with plain models.
- That a mistake in any file stops the plan, and that no meal is dropped between the cookbook and the plan.
- That a meal goes short only if it must, and that no open boat could carry a case less if the meals used other food. These are compared with an exhaustive model on small cases, with and without sent cargo and late boats.
- Which food is used first, and which sent cases are never opened. These are compared with plain models.
- That marking a plan's own orders as sent leaves the others as they were, on generated galleys and on the year below.
- That `--late` orders what moving the boats would, wherever that relies on no expired food, and that 0 changes nothing.
- The reason that's given for a shortage.
- That sent/ is refused as the output folder.
- Writing the plan as sheets and orders. The saved files of generated galleys are read back, and compared with a model.
- Which names are a plan's, that a crash or a second run leaves one whole plan, and that a file which is added while the sheets are written is kept. One that's added after that, just before the swap, is lost.

test/year.py plans a year of 2,000 recipes and 600 foods, which takes 6 to 15 seconds and about 360 MB, and checks every order by separate arithmetic. Planning it again with every other boat sent takes about as long, with or without `--late 30`.
