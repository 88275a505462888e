# Reviews

## 2027-01-09, at f5fbc5a, after `--late`
Three bugs, all in reading recipes, and each gives a wrong order with exit code 0. I found none in the planner, in `--late`, in sent orders or in saving.

### What I tried
- 12,000 random galleys of one food, with stores, open and sent boats and `--late` 0 to 5, against a model of my own. The cases, the sheets' amounts and dates, the shortages and their reasons all agreed, and so did replanning with some of the orders sent.
- About 188,000 damaged copies of example/. None panicked or hung.
- Names, notes, yields, encodings, CSV headers and quotes, far dates, and odd values for `--late`, by hand.
- An output folder that's a link, the input, sent/ or the current folder, or that holds other files. Also inputs that are links, cut short or there twice, and 24 runs at once. No file was lost.
- A year with a boat every day or every four days, with half of them sent, and a book of 100,000 recipes. None took over 5 seconds.

### Bugs
In each, Dish yields 10 servings, and is served once to 100 heads, three days after an open boat. The stores are empty. Each food has the catalog row `NAME,1 kg,30,1 g/ml`, under the header `ingredient,case,keeps,density`.

**1. A long dash after a name orders the wrong food.** The catalog has Pepper and "Pepper, green". Dish has this line, in UTF-8:

          1 kg Pepper, green—chopped

- Right: it's reported, as "Pepper, green chopped" and "Pepper, green-chopped" are. NOTES.md says that the longest known name wins.
- Galley orders 10 kg of Pepper and no green pepper. It does the same with `–`, `…` or `†` straight after "green".
- A nested recipe is lost in that way too. With a recipe "Chicken, roast" of chicken and butter, `1 l  Chicken, roast—shredded` orders plain Chicken and no butter, against rule 5.
- `1 kg Flour; 2 eggs—beaten` orders no eggs. It should be reported, as it is with a hyphen, since NOTES.md says so of any amount of a known food in a note.

**2. "Milk, coconut" is still ordered as Milk from a Windows file.** The catalog has Milk and Coconut milk. The recipe file is in Windows-1252, so the dash is the byte 0x97:

          1 l  Milk, coconut—canned

- Right: it's reported, by rule 8, as the same line is in UTF-8. NOTES.md says that punctuation doesn't hide the note's words, and that a file which isn't UTF-8 is read.
- Galley orders 10 cases of Milk and no Coconut milk. It does the same for `Milk, “coconut”` in that encoding, and in UTF-8 for `Milk, coconut‑canned` with a no-break hyphen (U+2011).

**3. A second yield, or a second recipe, goes unreported after a line that isn't a field.** Dish has `1 kg Flour`, and this heading:

          Title: Dish
          Yield: 10 servings
         Source: Mum
       Servings: 5

- Right: it's reported, as it is without the Source line. NOTES.md says "Two yields that differ are reported."
- Galley orders 10 kg, which is half enough if the recipe serves 5.
- Likewise, say that Dish has lost its end line, and the next recipe its start line. If that one's Title has a blank line or a Source line between it and its Yield, its `1 kg Sugar` becomes part of Dish, and 10 kg is ordered. NOTES.md says that recipes which have run together are reported.

### For the owner to decide
These follow README.md or NOTES.md, or look deliberate, but could hurt. I ran each of them.

1. **Should a name with a comma in it be reported, if it's another known name without the comma?** With Chicken and Chicken thighs in the catalog, "Chicken, thighs" orders Chicken. So does "Chicken, stock", though Chicken stock is a recipe. "Milk (powder)" orders Milk and not Milk powder, and so does "Milk, sweetened, condensed" when the catalog has "Milk, sweetened condensed". Rule 8 only covers names that are turned round.
2. **Should a hyphen hide a name?** "Flour, whole-wheat" orders Flour, though Whole wheat flour is known. "Pepper," continued by `-- green` orders Pepper, though "Pepper, green" is known.
3. **Should any unknown word in a yield count pieces?** Rolls take 1 kg of flour, and Dish has "6 Rolls". A yield of `24 rolls` orders 3 kg, but `2 pans (24 rolls)`, `2 trays of 12 rolls` and `2 dz rolls` order 30 kg, and `1 batch (24 rolls)` orders 60 kg, with no warning. It's the harm that rule 9 was added for.
4. **Should a yield among the directions be compared with the heading's?** With `Yield: 1 serving` in the heading and `Yield: 24 servings` as the last direction, 1 kg of flour comes to 100 kg. A test allows that on purpose, but NOTES.md doesn't mention it.
5. **Is it right that `--late` doesn't move use-by dates?** This is the open question in NOTES.md. Milk keeps 4 days, the boat is on 5 March and the meal on the 10th. `--late 2` reports a shortage, where the ticket's moved dates order a case. I'd keep it, since that milk would be expired if the boat came on time. The message, "it won't keep from the boat of 2027-03-05", is true.
6. **Should `--late` delay a sent boat that has already come?** A meal on the day after it is reported short, until its cargo is moved to stores.csv.
7. **Are these still acceptable to leave off an order, with no warning?** They're near the limits that you accepted:
   - a paragraph with the names first, as in "Sugar 500 g" over "Butter 250 g"
   - "Scant 2 l  stock.", where the stock is a recipe and not bought
   - "2 beaten eggs" or "2 tbs sugar" in a note, though "2 eggs" is reported
   - a size in a note: `1 cn Tomatoes (2.5 kg)` orders the catalog's 400 g can
8. **Should a CSV cell be allowed to run over lines?** A ditto mark (`"`) under `note` on two rows of menu.csv makes the second row part of the first one's note, and that meal is never planned.
9. **Should a run replace an order that you've edited in the output folder?** A line added to `order-2027-03-05.csv` there is gone after the next run, with no warning. Only the copy in sent/ is safe to edit.

README.md also says that a file added to the output folder just before the swap is lost. I couldn't hit that moment: in six tries during a run, the file was kept and the run refused.

## 2027-01-09, at a5f6889, a second look
Five more bugs, all in reading recipes, and each gives a wrong order with exit code 0. I found none in scaling, units, the planner, the sheets or saving. The code hasn't changed since the review above, so its bugs and questions still stand.

### What I tried
- Continued lines where they meet hyphens, blank lines, headings and second lists. Also pairs of yields, suppliers' ways of writing a case, DOS and mixed encodings, and CSV files with repeated columns or uneven rows.
- 6,000 random galleys of several foods and nested recipes, with most of the units, two lists, continued lines, sent boats and `--late`, against a model of my own. In the 2,755 plans, the sheets' amounts and their order of cooking agreed, and no open boat could carry a case less. In the rest, the same foods were short.
- Sent orders that are links into the output folder, an output folder inside the input, and 15 runs stopped by a signal. No file was lost, and the next run cleared up the partial folder.
- Five years of menus, 1,000 nested recipes with odd yields, a chain of 5,000 recipes, and 10,000 rows of stores. None took over 2 seconds.

### Bugs
The galley is as above: Dish yields 10 servings, and is served once to 100 heads.

**1. A name that's continued at its own hyphen orders the wrong food.** The catalog has Flour and "Flour, self-raising". Dish has:

          1 kg Flour, self-
               -raising

- Right: 10 kg of "Flour, self-raising", as when it's on one line, or else a report. The cook wrote the catalog's name exactly, and a dash continues the line.
- Galley orders 10 kg of plain Flour, and the sheet reads "Flour, self- raising".
- It does the same if the catalog has Self-raising flour, where the one line is reported by rule 8.
- With a recipe "Chicken, stir-fried" of chicken and butter, `Chicken, stir-` over `-fried` orders Chicken and no butter, against rule 5.

**2. A second yield goes unreported if the first is a range, or can't be read.** Dish has `1 kg Flour`, and this heading:

          Title: Dish
          Yield: 20-24 servings
       Servings: 1

- Right: it's reported, as it is with those two lines swapped. NOTES.md says "Two yields that differ are reported."
- Galley orders 100 kg, where 5 would do. It can also order too little: `Yield: 4-6 servings` or `Yield: about 4 servings` over `Servings: 10` orders 10 kg.

**3. In a double-spaced recipe with two lists, a continued line joins the wrong ingredient.** The catalog has Chicken, Chicken thighs and Flour. Dish has:

          1 kg Chicken                             1 kg Flour; sifted

               -thighs

- Right: Chicken thighs, as it is without the blank line or without the second list, or else a report. The dash is under Chicken.
- Galley orders 10 kg of Chicken and no thighs, and the sheet reads "Flour; sifted thighs".
- With `1 l  Chicken` and `-stock`, it orders Chicken and nothing for the recipe Chicken stock, against rule 5.

**4. An ingredient beside a heading is lost if its text ends with a dash.** All four foods are in the catalog. Dish has:

          1 kg Flour; sifted                       1 kg Sugar
               -----TOPPING-----                   1 kg Butter; at room-
          1 kg Milk; cold                               -temperature

- Right: 10 kg of Butter is ordered, as it is without the dash after "room", or else the line is reported. That's rule 5.
- Galley orders no butter. The sheet shows it, unscaled, as part of the heading.

**5. A yield of "500 g x 4" is read as 500 g.** Dish has `1 kg Dough`. Dough has `2 kg Flour` and `Yield: 500 g x 4`.

- Right: 10 kg of flour, or else a report, as `4 x 500 g` gets. NOTES.md says that a yield "with more to add" is reported.
- Galley orders 40 kg. It also reads `1 lb (plus 8 oz)` and `1 lb eight oz` as 1 lb.

### For the owner to decide
These follow README.md or NOTES.md, or look deliberate, but could hurt. I ran each of them, and each exits with 0.

1. **Should a fraction above 1 be refused?** Suppliers write `6/5 lb` for a case of six 5 lb bags. Galley reads it as 1 1/5 lb, so 30 lb of chicken is ordered as 25 cases and not one. In a recipe, `11/2 kg` for 1 1/2 is 5.5 kg. "1 3/2" is already refused.
2. **Should README.md warn against dropping past meals while their sent boat is still listed?** A sent boat brings 10 kg of flour, and the meals of 4 and 8 March need 10 kg each, so the next boat carries 10 kg. Take the eaten meal off the menu, and that boat carries none. The flour is counted again, and 8 March goes short unreported.
3. **Should an open boat whose date has passed be reported?** On 9 January, a boat of 30 December that was never marked as sent got the order for the meal of 12 January.
4. **Should a name that's nearly right be reported, if it has a comma?** Each of these orders the plain food before the comma:
   - "Onion, green", when Onion is a name for Onions, and the catalog has Green onions or "Onions, green"
   - "Sugar, confectioners’" with a curly apostrophe, when the catalog's is straight
   - "Pepper, jalapeño" from a DOS file (code page 437), or from a UTF-8 file in which another recipe has one Latin-1 byte
   - "Milk, coconut, canned", when the catalog has "Coconut milk, canned"
5. **Should `ct` and `t` be refused in CSV files?** They're a carton and a teaspoon, but a supplier means a count and a tonne. With `carton = 12 ea`, stores of `30 ct` eggs count as 360, and none are ordered for a meal that needs 100.
6. **Should these lines be reported?**
   - `1 kg Butter; soft`, then `-OR-`, then `1 kg Margarine` orders both.
   - `1 Egg, per person` orders 10 eggs for 100 heads.
   - "To serve", with no colon, over "Chicken stock" and "Salt" in the name's columns makes them directions. So the nested recipe isn't reported, and the summary doesn't list the salt.
7. **Should the folder that a link named sent leads to be refused as the output, if it's outside the input folder?** NOTES.md says "by any path that leads to it", but a test allows this one on purpose. The plan is written there. No order can be read through such a link, so I lost nothing.
