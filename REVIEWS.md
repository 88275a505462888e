# Reviews

## 2027-01-09, at f5fbc5a, after `--late`
Three bugs, all in reading recipes, and each gives a wrong order with exit code 0. I found none in the planner, in `--late`, in sent orders or in saving.

### What I tried
- 12,000 random galleys of one food, with stores, open and sent boats and `--late` 0 to 5, against a model of my own. The cases, the sheets' amounts and dates, the shortages and their reasons all agreed, and so did replanning with some of the orders sent.
- About 188,000 damaged copies of example/. None panicked or hung.
- Names, notes, yields, encodings, CSV headers and quotes, far dates, and odd values for `--late`, by hand.
- An output folder that's a link, the input, sent/ or the current folder, or that holds other files. Also inputs that are links, cut short or there twice, and 24 runs at once. No file was lost.
- A year with a boat every day or every four days, with half of them sent, and a book of 100,000 recipes. None took over 5 seconds.

### Bugs
In each, Dish yields 10 servings, and is served once to 100 heads, three days after an open boat. The stores are empty. Each food has the catalog row `NAME,1 kg,30,1 g/ml`, under the header `ingredient,case,keeps,density`.

**1. A long dash after a name orders the wrong food.** The catalog has Pepper and "Pepper, green". Dish has this line, in UTF-8:

          1 kg Pepper, green—chopped

- Right: it's reported, as "Pepper, green chopped" and "Pepper, green-chopped" are. NOTES.md says that the longest known name wins.
- Galley orders 10 kg of Pepper and no green pepper. It does the same with `–`, `…` or `†` straight after "green".
- A nested recipe is lost in that way too. With a recipe "Chicken, roast" of chicken and butter, `1 l  Chicken, roast—shredded` orders plain Chicken and no butter, against rule 5.
- `1 kg Flour; 2 eggs—beaten` orders no eggs. It should be reported, as it is with a hyphen, since NOTES.md says so of any amount of a known food in a note.

**2. "Milk, coconut" is still ordered as Milk from a Windows file.** The catalog has Milk and Coconut milk. The recipe file is in Windows-1252, so the dash is the byte 0x97:

          1 l  Milk, coconut—canned

- Right: it's reported, by rule 8, as the same line is in UTF-8. NOTES.md says that punctuation doesn't hide the note's words, and that a file which isn't UTF-8 is read.
- Galley orders 10 cases of Milk and no Coconut milk. It does the same for `Milk, “coconut”` in that encoding, and in UTF-8 for `Milk, coconut‑canned` with a no-break hyphen (U+2011).

**3. A second yield, or a second recipe, goes unreported after a line that isn't a field.** Dish has `1 kg Flour`, and this heading:

          Title: Dish
          Yield: 10 servings
         Source: Mum
       Servings: 5

- Right: it's reported, as it is without the Source line. NOTES.md says "Two yields that differ are reported."
- Galley orders 10 kg, which is half enough if the recipe serves 5.
- Likewise, say that Dish has lost its end line, and the next recipe its start line. If that one's Title has a blank line or a Source line between it and its Yield, its `1 kg Sugar` becomes part of Dish, and 10 kg is ordered. NOTES.md says that recipes which have run together are reported.

### For the owner to decide
These follow README.md or NOTES.md, or look deliberate, but could hurt. I ran each of them.

1. **Should a name with a comma in it be reported, if it's another known name without the comma?** With Chicken and Chicken thighs in the catalog, "Chicken, thighs" orders Chicken. So does "Chicken, stock", though Chicken stock is a recipe. "Milk (powder)" orders Milk and not Milk powder, and so does "Milk, sweetened, condensed" when the catalog has "Milk, sweetened condensed". Rule 8 only covers names that are turned round.
2. **Should a hyphen hide a name?** "Flour, whole-wheat" orders Flour, though Whole wheat flour is known. "Pepper," continued by `-- green` orders Pepper, though "Pepper, green" is known.
3. **Should any unknown word in a yield count pieces?** Rolls take 1 kg of flour, and Dish has "6 Rolls". A yield of `24 rolls` orders 3 kg, but `2 pans (24 rolls)`, `2 trays of 12 rolls` and `2 dz rolls` order 30 kg, and `1 batch (24 rolls)` orders 60 kg, with no warning. It's the harm that rule 9 was added for.
4. **Should a yield among the directions be compared with the heading's?** With `Yield: 1 serving` in the heading and `Yield: 24 servings` as the last direction, 1 kg of flour comes to 100 kg. A test allows that on purpose, but NOTES.md doesn't mention it.
5. **Is it right that `--late` doesn't move use-by dates?** This is the open question in NOTES.md. Milk keeps 4 days, the boat is on 5 March and the meal on the 10th. `--late 2` reports a shortage, where the ticket's moved dates order a case. I'd keep it, since that milk would be expired if the boat came on time. The message, "it won't keep from the boat of 2027-03-05", is true.
6. **Should `--late` delay a sent boat that has already come?** A meal on the day after it is reported short, until its cargo is moved to stores.csv.
7. **Are these still acceptable to leave off an order, with no warning?** They're near the limits that you accepted:
   - a paragraph with the names first, as in "Sugar 500 g" over "Butter 250 g"
   - "Scant 2 l  stock.", where the stock is a recipe and not bought
   - "2 beaten eggs" or "2 tbs sugar" in a note, though "2 eggs" is reported
   - a size in a note: `1 cn Tomatoes (2.5 kg)` orders the catalog's 400 g can
8. **Should a CSV cell be allowed to run over lines?** A ditto mark (`"`) under `note` on two rows of menu.csv makes the second row part of the first one's note, and that meal is never planned.
9. **Should a run replace an order that you've edited in the output folder?** A line added to `order-2027-03-05.csv` there is gone after the next run, with no warning. Only the copy in sent/ is safe to edit.

README.md also says that a file added to the output folder just before the swap is lost. I couldn't hit that moment: in six tries during a run, the file was kept and the run refused.
