# Notes

## Open questions
- **Is the old text format Meal-Master?** The spec's columns and dash match it, so that's what is read.
- **Are cups, pints and gallons American?** They're taken to be, as in Meal-Master. A recipe that means imperial pints would come out a sixth short, and should be rewritten in litres.
- **Can a meal use cargo on the day that its boat comes?** Boats have dates and no times, so breakfast might be before the boat. Cargo is first used on the next day.
- **What should happen when no boat can supply a meal?** Every shortage is listed and nothing is written, since a sheet for that meal would rely on food that isn't there.

## Rules that must always hold
1. No meal relies on food that arrives after it or expires before it.
2. Every meal gets all that its recipes measure out for that day's crew, and no food is counted twice. If that can't be done, I'm told, and get no plan.
3. Quantities stay exact until they're rounded up to whole cases.
4. Weight and volume are never converted unless I supplied a density.
5. No ingredient of a dish goes missing, whether it's on a continued line or in a nested recipe. A line that can't be understood is reported.
6. No boat carries a case that the meals could do without.
7. The output folder holds one whole plan, and a run never destroys my other files.
