# Notes

## Rules that must always hold
Galley goes by the files as it reads them. The limits in [README.md](README.md#limits) say where it can misread them, and no rule here holds beyond those.

1. No meal relies on food that arrives after it or expires before it, whether each boat, open or sent, is on time or as late as `--late` allows. So `keeps` always counts from the date in boats.csv, and a sent row keeps its own use-by date.
2. Every meal gets all that its recipes' ingredient lines measure out for that day's crew. If that can't be done, I'm told, and get no plan.
3. The meals in a plan never take more than stores.csv, a sent boat's file or an open boat's order lists. Keeping those files and the menu up to date with each other is my job.
4. Quantities stay exact until they're rounded up to whole cases.
5. Weight and volume are never converted unless I supplied a density.
6. No line that's taken for an ingredient goes missing, even in a nested recipe, and one that can't be understood is reported. Each is read with its own continued lines, or the recipe is reported, except in the two layouts that the limits give.
7. A line with a quantity is never ordered on a guess if its name, with its note's opening words before it or after it, spells the name of another food or recipe that I've listed. That goes by the words as they're read, so a plural or a misread accent is another word.
8. A number with no unit only comes to more than one batch when the nested recipe's yield is read as pieces.
9. No open boat carries a case that the meals could do without, while they keep to rule 1. That's the fewest cases on each open boat in turn, and not over the whole menu.
10. Marking any of a plan's own orders as sent, with nothing else changed, leaves every other order as it was.
11. The output folder holds one whole plan. A run never destroys my other files, so long as they aren't named like a plan's and nothing else writes in that folder during the run.

## Other rules
Recipes
- A recipe's mistakes, or a title that's used twice, only matter if the menu needs that recipe.
- A paragraph is ingredients if a line of it has a quantity in the columns, or if it opens like an ingredient. So a direction can't open with a number, unless it's a step such as "1." or "2)". A sentence such as "Add 2 tb butter." is a direction, even if its unit falls in the unit's columns.
- In the check for a direction such as "Scant 2 lb beef.", the paragraph may open with a label, and the name may follow "of" or more units, or wrap to the next line. The longest known name wins, and the message names the food. An ingredient counts under any of its names, even with no quantity, but "Salt to taste" isn't Salt as "Salt, to taste" is.
- Any other line of directions may open with a number, after a step or any marks such as a bullet, only in a sentence that has a full stop, and not before a capitalized name as in "2 Eggs". Otherwise it's reported.
- On an ingredient's line the longest known name wins, so "Pepper, green" is Pepper with a note unless the catalog has it. If it does, "Pepper, green chopped" is reported, as "Flour sifted" is. Case and spacing don't matter, and nor does whether a comma, a semicolon or a bracket divides a name, so "Pepper (green)" is the same name.
- In rule 7, the other name may be on tap, or be the recipe's own title, as with "Eggs, boiled" in Boiled Eggs, and the message names both. Only letters and digits make words there, in the line and in the known name alike. Accents count, ½ is a digit, and a Windows file's œ is a letter. A name with the same words as the one that's matched isn't another, so "Pepper (green)" is "Pepper, green" even if "Pepper green" is something else.
- A note that seems to hold another ingredient is reported. That's a note with four blanks in a row, two blanks before a number, or an entry such as "1 ts Salt" or "1 c  sugar". On a line with a quantity, it's also a number, any units and then a known food or recipe, such as "2 eggs", unless that's on tap, follows "or", "about" or "from", or runs straight into a mark that isn't ASCII. "Butter; plus 2 tb for the tin" is only reported if its number and unit fall in the second list's columns.
- A name that the catalog has a case for, or has on tap, is that food even if a recipe has the same title.
- Any name in a `made` row of the catalog may be the recipe's title, and any may be used on the menu or in a recipe. Two recipes with titles from one row count as a title that's used twice.
- An ingredient with no quantity, or with 0, is "as needed". It isn't ordered, and the summary lists it. But an unknown name that opens with a number is reported. A nested recipe has to have a quantity, and a range such as 1-2 is refused.
- A nested recipe with a number and no unit means that many pieces if its yield counts pieces, as "12 rolls" and "2 dozen" do. A yield in servings, a weight, a volume, slices, cans, packs, cartons or bunches doesn't. Then a number up to 1 is that share of a batch.
- A yield with no unit is in servings, and "12 cup cakes" reads as cups. A dish whose yield isn't in servings needs an amount under per_head, or a size for a serving in the catalog.
- A yield is reported if its word isn't a unit but seems to be a size, as in "9 inch crust", "2 qts" and "4 large servings". So is one whose first word is followed by a number, or that adds one by "and" or "plus" outside brackets, as in "1 lb 8 oz" and "1 lb and 8 oz".
- A recipe's yield has to be among the fields at its top, which end at any other line such as "Source: Mum". An empty Yield or Servings line is ignored, unless it's among those fields and under one that isn't empty. Then it's reported. The first ingredient, after which a yield is only a direction, may be one with no quantity.
- A title with another field straight under it in the middle of a recipe is reported, since two recipes have run together.
- In the check for a continued line among blank lines, each heading line starts afresh, even if it repeats a name or has none, as "-----" does. A line can be continued past one of those, but the first list never continues the second.
- A line isn't a heading if it has an entry beside it, whether or not that ends with a dash. Its dashes then make it a continued line of the first list, or it's reported. An entry that's out of the second list's columns is known by a wide gap or three dashes before it, unless the line ends with three dashes.
- Text between recipes is ignored. But a quantity in the columns after a recipe's end line, and before any other title, is a mistake in that recipe. So is any text there that's followed by a second end line.
- Every file in recipes/ is read unless its name starts with a dot. Tabs stop at every eighth column.

Units
- A pinch is 1/16 tsp, a dash is 1/8 tsp and a drop is 0.05 ml. An ounce is always a weight.
- A catalog's case that's less than one unit, and has no decimal, can be written `0 1/3 l`. An order may still write a case as `1/2 gal`, and is read back as that.
- Small, medium and large each count as one ordinary piece, unless the catalog gives them sizes.
- Sheets restate amounts in a handy unit, and mark a rounded one with ~. Orders never use those roundings.

Planning
- Nested recipes are made fresh for each meal, once for all its dishes, so stores can't list them. Part batches and part eggs aren't rounded.
- Each day on the menu needs a head count, which may be 0. Two rows for one dish at a meal add up.
- Each row of the stores has to be in the catalog, with a case.
- A date has at most one boat. Boats have no limit on space, and an open one with nothing to carry gets an empty order. Once a boat is sent or off the list, the next run removes its order from the output folder.
- A meal that no open boat can reach has first call on the stores, unless a sent boat with a row of that food comes before it. Then it's fed in its turn, and the open boats carry enough to leave it its share. Either way, if such meals can't all be fed, it's the later ones that are reported short.
- The output folder is checked for other files before the plan is written, and again after.
- The output folder can't be a link or the current folder, and the folder above it has to exist.

Sent orders
- A sent file needs all six of an order's columns, even `date` and `boat`, whose cells are ignored. So a file with no rows still has its header.
- A row with 0 cases is checked like any other, and `use_by` is a date or `forever`, and never empty.
- The ' that an order puts before a name such as "=Mix", to keep a spreadsheet from running it, isn't part of the name.
- Two names that lead to one file count as one file named by two boats. A file that can't be read is reported as a missing one is, at its boat's line.
- Each row is its own line on a sheet, even if another has the same food and dates.
- sent/ is refused as the output folder by any path that leads to it, even if it's missing or no boat is marked.

Late boats
- With `--late N`, a boat only counts as coming before a meal, in the rules for planning, if it does so by more than N days.
- A shortage in the N days after a boat's date says that the boat may be late, even if it's sent, or if it wouldn't have helped by being on time. The boat's own day isn't one of those days.
