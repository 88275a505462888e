// These tests run the real main on a simulated machine.
import csv
import file_details
import sim
import server/scenarios {
  CommandResult, main_host, check_all_or_nothing, check_concurrent, read_file, run_command,
  write_file,
}
import time { Date }
import ./fraction
import ./helpers { day, recipe_text, with_directions }

// Runs a scene on an empty machine.
fn with_machine(scene: fn()) { scenarios.run(main, autostart: false, scene) }

fn write_table(name: Str, header: Str, rows: [Text]) {
  write_file("in/{name}.csv", "{header}\n{rows.join("\n")}")
}

// Porridge for 60 on day 2, with the oats in stores and the milk to come on day 1.
fn write_porridge() {
  write_file("in/recipes/a.mmf", recipe_text("Porridge", "4", ["400|g|Oats", "1|l|Milk"]))
  write_file("in/catalog.csv", "ingredient,case,keeps\nOats,25 kg,forever\nMilk,12 l,3\n")
  write_file("in/menu.csv", "date,meal,recipe\n2027-03-02,Breakfast,Porridge\n")
  write_file("in/crew.csv", "date,heads\n2027-03-02,60\n")
  write_file("in/stores.csv", "ingredient,amount,use_by\nOats,6 kg,forever\n")
  move_boat_to("2027-03-01")
}

fn move_boat_to(date: Str) { write_file("in/boats.csv", "date,boat\n{date},Skua\n") }

fn refusal(exit_code: u8, lines: [Str]) -> CommandResult {
  CommandResult { exit_code, stderr: lines.map(line => "galley: {line}\n").join("") }
}

// A boat's row in the summary.
data Load { on: Int, boat: Text, foods: Int, cases: Int }

fn load(on: Int, boat: Str, foods: Int, cases: Int) -> Load { Load { on, boat, foods, cases } }

// Returns the result of a run that makes a plan. `late` is as the summary words it.
fn planned(meals: Int, loads: [Load], late: Str? = none, unopened: [Str] = []) -> CommandResult {
  var text = "Planned {meals} {if meals == 1 { "meal" } else { "meals" }}.\n"
  if late is some(days) { text.add("Allows for boats up to {days} late.\n") }
  width = loads.map(row => row.boat.size).max() else panic("the test has a boat")
  text.add("\nDate        {"Boat".pad_end(width)}  Foods  Cases\n")
  for row in loads {
    counts = "{row.foods}".pad_start(7) + "{row.cases}".pad_start(7)
    text.add("{day(row.on)}  {row.boat.pad_end(width)}{counts}\n")
  }

  if not unopened.is_empty() {
    text.add("\nSent, but never opened:\n{unopened.join("\n")}\n")
  }

  CommandResult { stdout: text }
}

test "writes the sheets, the orders and the summary" with scenarios {
  with_machine(() => {
    write_porridge()
    summary = "Planned 1 meal.\n\nDate        Boat  Foods  Cases\n2027-03-01  Skua      1      2\n"
    expect run_command("in out") == CommandResult { stdout: summary }
    expect read_file("out/galley-summary.txt") == summary
    expect read_file("out/order-2027-03-01.csv")?.ends_with("Skua,Milk,2,12 l,2027-03-04\r\n")
      == true
    expect read_file("out/kitchen-2027-03-02.txt")?.contains("Porridge: make 60 servings") == true
  })
}

test "a new plan leaves nothing of the old one" with scenarios {
  with_machine(() => {
    write_porridge()
    expect run_command("in out").exit_code == 0
    move_boat_to("2027-02-28")
    expect run_command("in out").exit_code == 0
    expect read_file("out/order-2027-03-01.csv") is none
    expect read_file("out/order-2027-02-28.csv") is not none
  })
}

test "a shortage writes nothing" with scenarios {
  with_machine(() => {
    write_porridge()
    move_boat_to("2027-03-02")
    expect run_command("in out") == refusal(1, [
      "2027-03-02 Breakfast is short of Milk by 15 l: no boat comes before that day",
      "nothing was written: change the menu, the stores or the boats",
    ])
    expect read_file("out/galley-summary.txt") is none
  })
}

test "mistakes are reported together, with their places" with scenarios {
  with_machine(() => {
    write_porridge()
    write_file("in/recipes/a.mmf", recipe_text("Porridge", "4", ["1|c|Oats", "1|l|Mi\u{1b}lk"]))
    expect run_command("in out") == refusal(2, [
      "recipes/a.mmf:6: can't convert \"Oats\" from cup to kg without a density in the catalog",
      "recipes/a.mmf:7: \"Mi\u{fffd}lk\" isn't in the catalog, and isn't a recipe",
      "nothing was written",
    ])
    expect run_command("x out") == refusal(2, ["x/recipes: no such file or folder"])
    expect run_command("in").exit_code == 2
  })
}

// Plans one lunch of the recipe called Dish, for 100 heads and with nothing in stores.
fn run_dish(foods: Str, recipe_file: [u8]) -> CommandResult {
  write_file("in/recipes/a.mmf", recipe_file)
  write_table("catalog", "ingredient,case,keeps,also", [foods])
  write_table("menu", "date,meal,recipe", ["2027-03-02,Lunch,Dish"])
  write_table("crew", "date,heads", ["2027-03-02,100"])
  write_table("stores", "ingredient,amount,use_by", [])
  write_table("boats", "date,boat", ["2027-03-01,Skua"])
  run = run_command("in out")
  expect (read_file("out/galley-summary.txt") is none) == (run.exit_code != 0)
  run
}

fn mistake_at(line: Int, message: Str) -> CommandResult {
  refusal(2, ["recipes/a.mmf:{line}: {message}", "nothing was written"])
}

fn could_be(line: Str, own: Str, other: Str) -> CommandResult {
  advice = "rewrite the line, or list its wording under \"also\" in the catalog"
  mistake_at(6, "\"{line}\" could be \"{own}\" or \"{other}\": {advice}")
}

fn latin1(text: Str) -> List<u8> { text.char_list().map(char => u8(Int(char))) }

test "milk isn't ordered for a line that may mean coconut milk" with scenarios {
  with_machine(() => {
    expect run_dish("Milk,1 l,7,\nCoconut milk,1 l,forever,", recipe_text("Dish", "1 servings", [
      "1|c|Milk, coconut",
    ])) == could_be("Milk, coconut", "Milk", "Coconut milk")

    expect run_dish(
      "Flour,1 kg,forever,\nWhole wheat flour,1 kg,forever,",
      recipe_text("Dish", "4 servings", ["500|g|FLOUR (whole", "||-wheat sifted)"]),
    ) == could_be("FLOUR (whole wheat sifted)", "Flour", "Whole wheat flour")
  })
}

test "a shorter name isn't ordered for a line that spells a longer one" with scenarios {
  with_machine(() => {
    foods = """
      Chicken,1 kg,30,
      Bones,1 kg,30,
      Pepper,1 kg,30,
      "Pepper, green",1 kg,30,
      Flour,1 kg,30,
      "Flour, self-raising",1 kg,30,
      """
    stock = recipe_text("Chicken Stock", "2 kg", ["1|kg|Bones"])
    (line, own, other) = each(
      ("Chicken, stock", "Chicken", "Chicken Stock"),
      ("Pepper, green—chopped", "Pepper", "Pepper, green"),
      ("Flour, self-\n||-raising", "Flour", "Flour, self-raising"),
    )

    dish = recipe_text("Dish", "10 servings", "1|kg|{line}".lines())
    expect run_dish(foods, dish + stock) == could_be(line.replace("\n||-", " "), own, other)
  })
}

test "a dash in a Windows file doesn't hide coconut milk" with scenarios {
  with_machine(() => {
    dish = recipe_text("Dish", "10 servings", ["1|l|Milk, coconut\u{97}canned"])
    bytes = each(latin1(dish), copy dish.bytes)
    expect run_dish("Milk,1 l,7,\nCoconut milk,1 l,forever,", bytes)
      == could_be("Milk, coconut\u{fffd}canned", "Milk", "Coconut milk")
  })
}

test "listing a line's wording under either food settles it" with scenarios {
  with_machine(() => {
    foods = """
      Milk,1 l,7,
      Coconut milk,2 l,forever,"Milk, coconut"
      Tomatoes,5 kg,7,"Tomatoes, chopped"
      Chopped tomatoes,1 kg,forever,
      """
    entries = ["1|l|Milk (coconut)", "500|ml|Milk; warm", "2|kg|Tomatoes; chopped"]
    expect run_dish(foods, recipe_text("Dish", "10 servings", entries))
      == planned(1, [load(1, "Skua", foods: 3, cases: 14)])
  })
}

test "listing a line's wording settles a longer name too, for either food" with scenarios {
  with_machine(() => {
    (line, also) = each(
      ("Chicken, stock", "Chicken, stock"),
      ("Chicken (stock); hot", "Chicken, stock"),
      ("Chicken, stock—hot", "Chicken, stock—hot"),
      ("Chicken, stock-\n||-pot", "Chicken, stock- pot"),
    )

    (foods, cases) = each(
      ("Chicken,1 kg,30,\"{also}\"", 10),
      ("Chicken,1 kg,30,\nChicken Stock,made,,\"{also}\"", 5),
    )

    dish = recipe_text("Dish", "10 servings", "1|kg|{line}".lines())
    stock = recipe_text("Chicken Stock", "2 kg", ["1|kg|Bones"])
    expect run_dish("{foods}\nBones,1 kg,30,", dish + stock)
      == planned(1, [load(1, "Skua", foods: 1, cases: cases)])
  })
}

test "a supplier's six 5 lb bags aren't taken for 1 1/5 lb" with scenarios {
  with_machine(() => {
    dish = recipe_text("Dish", "10 servings", ["3|lb|Chicken"])
    expect run_dish("Chicken,6/5 lb,30,", dish) == refusal(2, [
      "catalog.csv:2: case should be the case's whole size, such as 30 lb or 0.5 gal, but is "
        + "\"6/5 lb\"",
      "nothing was written",
    ])
    expect run_dish("Chicken,30 lb,30,", dish) == planned(1, [load(1, "Skua", foods: 1, cases: 1)])
  })
}

test "a yield isn't passed over because it's a range, or is under another line" with scenarios {
  with_machine(() => {
    (makes, line, message) = each(
      (
        "20-24 servings\nServings: 1",
        4,
        "can't read the yield \"20-24 servings\": write one amount, such as 8 servings or 2 qt",
      ),
      ("10 servings\nSource: Mum\nServings: 5", 6, "this recipe already has a different yield"),
    )

    expect run_dish("Flour,1 kg,30,", recipe_text("Dish", makes, ["1|kg|Flour"]))
      == mistake_at(line, message)
  })
}

// Writes a dish for ten, whose body starts on line 6.
fn dish_of(body: [Str]) -> Text {
  recipe_text("Dish", "10 servings", []).replace("\nMMMMM\n", "\n{body.join("\n")}\nMMMMM\n")
}

test "a continued line doesn't join the other list's ingredient" with scenarios {
  with_machine(() => {
    foods = "Chicken,1 kg,30,\nChicken thighs,5 kg,30,\nFlour,1 kg,30,"
    both = "      1 kg Chicken                             1 kg Flour; sifted"
    expect run_dish(foods, dish_of([both, "", "           -thighs"])) == mistake_at(
      8,
      "can't tell which ingredient this line continues: remove the blank lines between the "
        + "ingredients",
    )
    expect run_dish(foods, dish_of([both, "           -thighs"]))
      == planned(1, [load(1, "Skua", foods: 2, cases: 12)])
  })
}

test "an ingredient beside a heading is ordered, though it ends with a dash" with scenarios {
  with_machine(() => {
    dish = dish_of([
      "      1 kg Flour; sifted                       1 kg Sugar",
      "           -----TOPPING-----                   1 kg Butter; at room-",
      "      1 kg Milk; cold                               -temperature",
    ])

    foods = ["Flour", "Sugar", "Butter", "Milk"].map(name => "{name},1 kg,30,").join("\n")
    expect run_dish(foods, dish) == planned(1, [load(1, "Skua", foods: 4, cases: 40)])
    expect read_file("out/kitchen-2027-03-02.txt")?.contains("10 kg  Butter; at room- temperature")
      == true
  })
}

test "six rolls aren't taken for six batches" with scenarios {
  with_machine(() => {
    advice = "give the line a unit, or the recipe a yield in pieces"
    rolls = recipe_text("Dish", "6 servings", ["6||Rolls"])
      + recipe_text("Rolls", "12 servings", ["1|kg|Flour"])
    expect run_dish("Flour,1 kg,forever,", rolls)
      == mistake_at(6, "can't tell how much of \"Rolls\" this is: {advice}")

    gravy = recipe_text("Dish", "10 servings", ["1 1/2||gravy"])
      + recipe_text("Gravy", "2 l", ["300|g|Butter"])
    expect run_dish("Butter,1 kg,60,", gravy)
      == mistake_at(6, "can't tell how much of \"Gravy\" this is: {advice}")
  })
}

test "a number with no unit may be of pieces, or a share of one batch" with scenarios {
  with_machine(() => {
    texts = [
      recipe_text("Dish", "10 servings", ["6||Rolls", "1||Pie crust", "1/2||Gravy"]),
      recipe_text("Rolls", "12 rolls", ["1|kg|Flour"]),
      recipe_text("Pie crust", "8 servings", ["200|g|Flour"]),
      recipe_text("Gravy", "2 l", ["300|g|Butter"]),
    ]
    expect run_dish("Flour,1 kg,forever,\nButter,1 kg,60,", texts.join(""))
      == planned(1, [load(1, "Skua", foods: 2, cases: 9)])
  })
}

test "beef that's measured in a direction isn't left off the order" with scenarios {
  with_machine(() => {
    dish = with_directions(recipe_text("Dish", "10 servings", ["500|g|Flour"]), "Scant 2 lb beef.")
    expect run_dish("Flour,1 kg,forever,\nbeef,5 kg,30,", dish) == mistake_at(
      8,
      "this direction measures \"beef\", which isn't among the recipe's ingredients: list it there",
    )
  })
}

test "a direction may measure one of its recipe's ingredients" with scenarios {
  with_machine(() => {
    dish = recipe_text("Dish", "10 servings", ["500|g|Flour", "250|g|Butter; soft"])
    foods = "Flour,1 kg,forever,\nButter,1 kg,60,"
    expect run_dish(foods, with_directions(dish, "  Add 2 tb butter."))
      == planned(1, [load(1, "Skua", foods: 2, cases: 8)])
  })
}

// Bread takes 100 g of flour a head, and custard 200 ml of milk. A meal is a day, its head count
// and its dishes.
fn write_lunches(meals: [(Int, Int, Str)], boats: [Text], milk_keeps: Int = 7) {
  write_file(
    "in/recipes/a.mmf",
    recipe_text("Bread", "10", ["1|kg|Flour"]) + recipe_text("Custard", "10", ["2|l|Milk"]),
  )
  write_table("catalog", "ingredient,case,keeps,also", [
    "Flour,10 kg,forever,Plain flour",
    "Milk,12 l,{milk_keeps},",
  ])
  write_table(
    "menu",
    "date,meal,recipe",
    meals.flat_map(((on, _, dishes)) => dishes.words().map(dish => "{day(on)},Lunch,{dish}")),
  )
  write_table("crew", "date,heads", meals.map(((on, heads, _)) => "{day(on)},{heads}"))
  write_table("stores", "ingredient,amount,use_by", [])
  write_table("boats", "date,boat,sent", boats)
}

// Each row starts at the ingredient.
fn write_sent(name: Str, rows: [Str]) {
  header = "\u{feff}date,boat,ingredient,cases,case,use_by"
  write_table("sent/{name}", header, rows.map(row => "2027-03-01,Skua,{row}"))
}

test "a sent boat brings what its file lists, and gets no order" with scenarios {
  with_machine(() => {
    write_lunches(
      [(2, 100, "Bread Custard"), (6, 250, "Bread Custard")],
      ["2027-03-01,Skua,", "2027-03-05,Tern,"],
    )
    expect run_command("in out").exit_code == 0
    write_table("boats", "date,boat,sent", ["2027-03-01,Skua,a.csv", "2027-03-05,Tern,"])
    write_sent("a", ["Flour,2,10 kg,forever", "Milk,2,12 l,2027-03-08"])
    write_file("in/sent/old.csv", "not an order\n")
    write_file("in/sent/older/a.csv", "nor this\n")
    expect run_command("in out") == planned(2, [
      load(1, "Skua (sent)", foods: 2, cases: 4),
      load(5, "Tern", foods: 2, cases: 6),
    ])
    expect read_file("out/order-2027-03-01.csv") is none
    expect read_file("out/order-2027-03-05.csv") is not none
    expect read_file("out/kitchen-2027-03-06.txt")
        ?.contains("4 l  Milk   from boat of 2027-03-01, use by 2027-03-08")
      == true
  })
}

test "fractions are read in recipes, the stores and sent orders" with scenarios {
  with_machine(() => {
    write_lunches([(2, 100, "Dish")], ["2027-02-27,Tern,a.csv", "2027-03-01,Skua,"])
    write_file("in/recipes/a.mmf", recipe_text("Dish", "10", ["1/2|ga|Milk", "1|kg|Flour"]))
    write_table("catalog", "ingredient,case,keeps", ["Milk,0.5 gal,30", "Flour,1 1/2 kg,30"])
    write_table("stores", "ingredient,amount,use_by", ["Flour,1/2 kg,forever"])
    write_sent("a", ["Milk,4,1/2 gal,2027-03-29"])
    expect run_command("in out") == planned(1, [
      load(-1, "Tern (sent)", foods: 1, cases: 4),
      load(1, "Skua", foods: 2, cases: 13),
    ])
  })
}

test "an open boat counts the sent cargo that comes after it" with scenarios {
  with_machine(() => {
    write_lunches(
      [(2, 100, "Bread"), (6, 450, "Bread")],
      ["2027-03-01,Skua,", "2027-03-03,Gannet,empty.csv", "2027-03-05,Tern,a.csv"],
    )
    write_sent("empty", [])
    write_sent("a", ["Flour,3,10 kg,forever"])
    expect run_command("in out") == planned(2, [
      load(1, "Skua", foods: 1, cases: 3),
      load(3, "Gannet (sent)", foods: 0, cases: 0),
      load(5, "Tern (sent)", foods: 1, cases: 3),
    ])
  })
}

test "sent milk is kept for the meal that the open boat's won't reach" with scenarios {
  with_machine(() => {
    write_lunches(
      [(4, 150, "Custard"), (10, 100, "Custard")],
      ["2027-03-01,Skua,a.csv", "2027-03-03,Tern,"],
      milk_keeps: 2,
    )
    write_sent("a", ["Milk,2,12 l,2027-03-20"])
    expect run_command("in out") == planned(2, [
      load(1, "Skua (sent)", foods: 1, cases: 2),
      load(3, "Tern", foods: 1, cases: 3),
    ])
  })
}

test "a delayed boat's food keeps no longer, and what's never opened is listed" with scenarios {
  with_machine(() => {
    write_lunches(
      [(7, 100, "Custard"), (8, 100, "Custard"), (9, 100, "Custard")],
      ["2027-03-07,Skua,a.csv", "2027-03-05,Tern,"],
    )
    write_sent("a", ["Milk,4,12 l,2027-03-08", "Flour,1,25 kg,forever"])
    expect run_command("in out")
      == planned(
        3,
        [load(5, "Tern", foods: 1, cases: 4), load(7, "Skua (sent)", foods: 2, cases: 5)],
        unopened: [
          "2027-03-07 Skua: 2 x 12 l Milk, use by 2027-03-08",
          "2027-03-07 Skua: 1 x 25 kg Flour",
        ],
      )
  })
}

test "on a tie the stores are used first, and then the earlier row" with scenarios {
  with_machine(() => {
    write_lunches([(2, 300, "Bread")], ["2027-03-01,Skua,a.csv"])
    write_table("stores", "ingredient,amount,use_by", ["Flour,5 kg,forever"])
    write_sent("a", [
      "Flour,1,50 lb,forever",
      "Milk,0,12 l,2027-03-08",
      "Plain flour,6,5 kg,forever",
    ])
    expect run_command("in out")
      == planned(1, [load(1, "Skua (sent)", foods: 1, cases: 7)], unopened: [
        "2027-03-01 Skua: 5 x 5 kg Flour",
      ])
  })
}

test "unopened cases go by date, in their own units, and before what has no quantity"
    with scenarios {
  with_machine(() => {
    write_lunches(
      [(6, 100, "Bread")],
      ["2027-03-04,Te\u{1b}rn,a.csv", "2027-03-02,Skua,", "2027-03-03,Auk,b.csv"],
    )
    write_file("in/recipes/a.mmf", recipe_text("Bread", "10", ["1|kg|Flour", "||Salt"]))
    write_sent("a", ["Flour,2,2.5 lb,forever", "Flour,1,10 kg,2027-03-03"])
    write_sent("b", ["Flour,21,500g,forever"])
    expect run_command("in out").stdout.ends_with("""
      Sent, but never opened:
      2027-03-03 Auk: 1 x 500 g Flour
      2027-03-04 Te\u{fffd}rn: 2 x 2 1/2 lb Flour
      2027-03-04 Te\u{fffd}rn: 1 x 10 kg Flour, use by 2027-03-03

      These have no quantity, so nothing was ordered for them. Check them by hand.
      Salt  in Bread

      """)
  })
}

test "a shortage says so if the last boat before the meal is sent" with scenarios {
  with_machine(() => {
    write_lunches(
      [(1, 5, "Custard"), (2, 121, "Custard"), (5, 5, "Custard"), (13, 5, "Custard")],
      ["2027-03-01,Skua,a.csv", "2027-03-05,Tern,"],
    )
    write_sent("a", ["Milk,2,12 l,2027-03-08"])
    is_sent = "the order for the boat of 2027-03-01 is already sent"
    expect run_command("in out") == refusal(1, [
      "2027-03-01 Lunch is short of Milk by 1 l: no boat comes before that day",
      "2027-03-02 Lunch is short of Milk by 200 ml: {is_sent}",
      "2027-03-05 Lunch is short of Milk by 1 l: {is_sent}",
      "2027-03-13 Lunch is short of Milk by 1 l: it won't keep from the boat of 2027-03-05",
      "nothing was written: change the menu, the stores or the boats",
    ])
  })
}

test "a mistake in a sent order is reported, even for food that no meal needs" with scenarios {
  with_machine(() => {
    write_lunches([(2, 100, "Bread")], ["2027-03-01,Skua,a.csv"])
    write_sent("a", ["Flour,1,10 kg,forever", "Milk,2,12 kg,2027-03-08"])
    expect run_command("in out") == refusal(2, [
      "sent/a.csv:3: can't convert \"Milk\" from kg to l without a density in the catalog",
      "nothing was written",
    ])
  })
}

test "each sent boat has to name a file of its own in sent/" with scenarios {
  with_machine(() => {
    (name, message) = each(
      ("a.csv", "sent/a.csv is also the order of the boat at boats.csv:2"),
      ("link.csv", "sent/link.csv is also the order of the boat at boats.csv:2"),
      ("b.csv", "can't read in/sent/b.csv: no such file or folder"),
      (
        "../menu.csv",
        "sent should be the name of a file in sent/, with no slash, but is \"../menu.csv\"",
      ),
    )

    write_lunches([(6, 200, "Bread")], ["2027-03-01,Skua,a.csv", "2027-03-05,Tern,{name}"])
    write_sent("a", ["Flour,1,10 kg,forever"])
    main_host().edit_disk(disk => {
      with Fs, Disk, FileInfo, FileControl = edit disk {
        file_details.make_symlink("a.csv", "in/sent/link.csv")
      }
    })

    expect run_command("in out") == refusal(2, ["boats.csv:3: {message}", "nothing was written"])
  })
}

// Bread for 100 on each of these days, with Skua on day 1 and Tern on day 5.
fn write_bread_days(days: [Int], tern_sent: Str = "") {
  write_lunches(days.map(on => (on, 100, "Bread")), [
    "2027-03-01,Skua,",
    "2027-03-05,Tern,{tern_sent}",
  ])
}

test "with --late, an earlier boat carries for the days that the next may miss" with scenarios {
  with_machine(() => {
    write_bread_days([4, 6, 7, 8])
    for (option, late, skua, tern) in [
      ("", none, 1, 3),
      ("--late 0 ", none, 1, 3),
      ("--late 1 ", some("1 day"), 2, 2),
      ("--late 2 ", some("2 days"), 3, 1),
    ] {
      loads = [load(1, "Skua", foods: 1, cases: skua), load(5, "Tern", foods: 1, cases: tern)]
      expected = planned(4, loads, late)
      expect run_command("{option}in out") == expected
      expect read_file("out/galley-summary.txt") == expected.stdout
    }
  })
}

test "with --late, the orders and the sheets keep the dates in boats.csv" with scenarios {
  with_machine(() => {
    write_lunches(
      [3, 4, 7, 8].map(on => (on, 100, "Custard")),
      ["2027-03-01,Skua,", "2027-03-05,Tern,"],
      milk_keeps: 10,
    )
    write_table("stores", "ingredient,amount,use_by", ["Milk,25 l,2027-03-04"])
    expect run_command("--late 2 in out") == planned(
      4,
      [load(1, "Skua", foods: 1, cases: 3), load(5, "Tern", foods: 1, cases: 2)],
      late: "2 days",
    )
    expect read_order(5)?.ends_with("\n2027-03-05,Tern,Milk,2,12 l,2027-03-15\r\n") == true
    expect read_order(7) is none
    expect read_file("out/kitchen-2027-03-08.txt")
        ?.contains("19 l  Milk  from boat of 2027-03-05, use by 2027-03-15")
      == true
  })
}

test "a sent boat may be late too" with scenarios {
  with_machine(() => {
    write_bread_days([4, 6, 7, 8], tern_sent: "a.csv")
    write_sent("a", ["Flour,3,10 kg,forever"])
    expect run_command("--late 2 in out")
      == planned(
        4,
        [load(1, "Skua", foods: 1, cases: 3), load(5, "Tern (sent)", foods: 1, cases: 3)],
        late: "2 days",
        unopened: ["2027-03-05 Tern: 2 x 10 kg Flour"],
      )
  })
}

test "a shortage says so if a boat may be late, whether it's open or sent" with scenarios {
  with_machine(() => {
    write_bread_days([3, 4, 6, 7, 8])
    write_table("boats", "date,boat,sent", [
      "2027-03-01,Skua,{each("", "a.csv")}",
      "2027-03-05,Tern,",
    ])
    write_sent("a", ["Flour,9,10 kg,forever"])
    expect run_command("--late 2 in out") == refusal(1, [
      "2027-03-03 Lunch is short of Flour by 10 kg: the boat of 2027-03-01 may be late",
      "nothing was written: change the menu, the stores or the boats",
    ])
    expect read_file("out/galley-summary.txt") is none
  })
}

test "--late takes a whole number from 0 to 30" with scenarios {
  with_machine(() => {
    write_bread_days([4, 6, 7, 8])
    write_table("stores", "ingredient,amount,use_by", ["Flour,40 kg,forever"])
    for days in ["31", "-1", "1.5", "two", "2d", "99999999999999999999", ""] {
      run = run_command("in out --late {days}")
      expect run.exit_code == 2 and run.stdout == "" and run.stderr.contains("--late")
      expect read_file("out/galley-summary.txt") is none
    }

    expect run_command("--late 30 in out") == planned(
      4,
      [load(1, "Skua", foods: 0, cases: 0), load(5, "Tern", foods: 0, cases: 0)],
      late: "30 days",
    )
    expect run_command("--help").stdout.contains("--late N")
  })
}

test "reads Latin-1, and UTF-8 with a byte-order mark" with scenarios {
  with_machine(() => {
    write_porridge()
    text = recipe_text("Porridge", "4", ["1|l|Crème"])
    write_file("in/catalog.csv", "ingredient,case,keeps\nOats,1 kg,9\nCrème,1 l,9\n")
    for bytes in [latin1(text), concat(["\u{feff}", text])] {
      write_file("in/recipes/a.mmf", bytes)
      expect run_command("in out").stdout.ends_with(" 15\n")
    }
  })
}

test "every file in recipes/ is read, unless its name starts with a dot" with scenarios {
  with_machine(() => {
    write_porridge()
    namesake = recipe_text("Porridge", "4", ["1|l|Milk"])
    write_file("in/recipes/.a.mmf.swp", namesake)
    expect run_command("in out").exit_code == 0
    write_file("in/recipes/OLD", namesake)
    expect run_command("in out").stderr.contains("is also the title at")
  })
}

test "a folder with the cook's own files isn't replaced" with scenarios {
  with_machine(() => {
    write_porridge()
    expect run_command("in in")
      == refusal(3, ["can't save the plan in in: it holds boats.csv, which isn't part of a plan"])

    write_file("mine/order-2027-03-01.csv", "mine")
    expect run_command("in mine").exit_code == 3

    expect run_command("in out").exit_code == 0
    name = each(
      "out/notes.txt",
      "out/.notes",
      "out/order-extra.csv",
      "out/order-2027-03-01.csv.bak",
      "out/order-2027-03-01.txt",
      "out/kitchen-2027-03-02 (2).txt",
      "out/kitchen-2027-03-09.txt/notes",
    )
    write_file(name, "mine")
    expect run_command("in out").exit_code == 3
    expect read_file(name) == "mine"
  })
}

test "sent/ is never the output folder, whatever it holds" with scenarios {
  with_machine(() => {
    write_porridge()
    out = each("in/sent", "in/sent/", "./in/recipes/../sent")
    refused = refusal(3, [
      "can't save the plan in {out}: that folder is for the orders that are already sent",
    ])
    expect run_command("in {out}") == refused

    // The cook has copied a whole plan there, so it looks like one that may be replaced.
    expect run_command("in in/plan").exit_code == 0
    for name in ["galley-summary.txt", "order-2027-03-01.csv"] {
      write_file("in/sent/{name}", read_file("in/plan/{name}") else panic("it's in the plan"))
    }

    write_table("boats", "date,boat,sent", ["2027-03-01,Skua,order-2027-03-01.csv"])
    expect run_command("in {out}") == refused
    expect read_file("in/sent/order-2027-03-01.csv") is not none
  })
}

// The last check follows the last sheet. A file that's added after it is lost, as README.md says.
test "a file that the cook adds while the plan is being written is kept" with scenarios {
  with_machine(() => {
    write_porridge()
    expect run_command("in out").exit_code == 0
    for operation in 1..=200 {
      (run, is_at_last_sheet) = sim.pause_at_file_operation(
        operation,
        1m,
        () => run_command("in out"),
        _ => {
          write_file("out/notes.txt", "mine")
          main_host().edit_disk(
            disk => disk.files.any(
              (path, _) => path.contains(".partial") and path.contains("kitchen-")
            )
          )
        },
      )

      expect run.exit_code == 3 and read_file("out/notes.txt") == "mine"
      expect read_file("out/order-2027-03-01.csv") is not none
      if is_at_last_sheet == true { return }
      main_host().edit_disk(disk => { _ = disk.files.swap_remove("out/notes.txt") })
    }

    panic("the run writes a sheet")
  })
}

test "whatever fails, the folder holds the old plan or the new one" with scenarios {
  with_machine(() => {
    write_porridge()
    expect run_command("in out").exit_code == 0
    move_boat_to("2027-02-28")
    check_all_or_nothing("in out")
  })
}

test "two runs at once act as if one ran after the other" with scenarios {
  with_machine(() => {
    write_porridge()
    check_concurrent("in out", "in out", busy: ["it's busy"])
  })
}

// A small galley whose foods are counted in pieces. Each recipe serves two, so the model counts in
// halves. Recipe R0 may use R1 and R2, and R1 may use R2.
type Day = Int where 2 <= it <= 6
type Few = Int where 0 <= it <= 3
type Some = Int where 1 <= it <= 9
type Pick = Int where 0 <= it <= 2
type Sitting = lunch | supper
data Food { case: Some, keeps: Some }
data Dish { foods: [Few; 3], nested: [Few; 3] }
type Menu = List<(Day, Sitting, Pick)> where 1 <= it.size <= 8
type Stores = List<(Pick, Some, Day)> where it.size <= 4

data Galley {
  foods: [Food; 3],
  dishes: [Dish; 3],
  menu: Menu,
  heads: [Some; 7],
  stores: Stores,
  boats: Set<Day>,
}

// There's always a boat on day 1, or few menus could be met.
fn Galley.boat_days(self) -> List<Int> { [1] + @boats.keys().map(on => Int(on)) }

fn Galley.write(self) {
  for at, dish in @dishes {
    var entries = List.filled_by(3, food => "{dish.foods[food]}||F{food}; fresh")
    for inner in at + 1..3 {
      // Both recipes serve two, so a serving per serving is a batch per batch.
      unit = if dish.nested[inner] > 1 { "x" } else { "" }
      if dish.nested[inner] > 0 { entries.push("{dish.nested[inner]}|{unit}|R{inner}") }
    }

    write_file("in/recipes/{at}.mmf", recipe_text("R{at}", "2", entries.map(entry => entry[..])))
  }

  write_table(
    "catalog",
    "ingredient,case,keeps",
    List.filled_by(3, at => "F{at},{@foods[at].case} ea,{@foods[at].keeps}"),
  )
  write_table(
    "menu",
    "date,meal,recipe",
    @menu.map(((on, sitting, dish)) => "{day(on)},{sitting.name},R{dish}"),
  )
  write_table("crew", "date,heads", List.filled_by(7, on => "{day(on)},{@heads[on]}"))
  write_table(
    "stores",
    "ingredient,amount,use_by",
    @stores.map(((food, count, last)) => "F{food},{count} ea,{day(last)}"),
  )
  write_table("boats", "date,boat", @boat_days().map(on => "{day(on)},Boat {on}"))
}

fn Galley.per_batch(self, dish: Int, food: Int) -> Int {
  var count = Int(@dishes[dish].foods[food])
  for inner in dish + 1..3 {
    count += @dishes[dish].nested[inner] * @per_batch(inner, food)
  }

  count
}

fn Galley.halves_needed(self, on: Int, sitting: Sitting, food: Int) -> Int {
  @menu
    .filter(row => row.0 == on and row.1 == sitting)
    .sum(row => @per_batch(row.2, food) * @heads[on])
}

// A row of a sheet's "Take out" list. `boat` is none for the stores.
data Taken { on: Int, sitting: Sitting, food: Int, halves: Int, boat: Int?, use_by: Int }

fn day_of(date: Str) -> Int {
  (Date.parse(date.trim_suffix(",")) else panic("it's a date")).day
}

fn read_sheet(on: Int) -> List<Taken> {
  var rows = List<Taken>(), sitting = Sitting.lunch
  sheet = read_file("out/kitchen-{day(on)}.txt") else return rows
  for line in sheet.lines() {
    sitting = Sitting.from_name(line) else sitting
    (amount, some(rest)) = line.cut_text(" ea ") else continue
    words = rest.words().list()
    if words is not [_, "from", ..] { continue }
    halves = fraction.parse(amount)?.times(fraction.of(2)) else panic("it's an exact amount")
    expect halves.denominator.to_u64() == 1
    rows.push(Taken {
      on,
      sitting,
      food: words[0][1..].to_int() else panic("it's a food"),
      halves: Int(halves.numerator.to_u64() else panic("it's small")),
      boat: if words[2] == "boat" { day_of(words[4]) } else { none },
      use_by: day_of(words[words.size - 1]),
    })
  }

  rows
}

fn run_late(late: Int) -> CommandResult {
  run_command(if late == 0 { "in out" } else { "--late {late} in out" })
}

// This covers what the claims on a Plan don't: reading, scaling and the files that are written.
test "the saved sheets and orders feed the menu" (galley: Galley) with scenarios {
  with_machine(() => {
    galley.write()
    late = each(0, 1)
    exit_code = run_late(late).exit_code
    if exit_code != 0 {
      expect exit_code == 1 and galley.menu.any(((on, _, dish)) => {
        [0, 1, 2].any(food => {
          galley.per_batch(dish, food) > 0
            and not galley.boat_days()
              .any(boat => boat + late < on <= boat + galley.foods[food].keeps)
        })
      })

      return
    }

    taken = [2, 3, 4, 5, 6].flat_map(read_sheet)
    for row in taken {
      expect (row.boat else 0) < row.on <= row.use_by
      if row.boat is some(boat) {
        expect boat + late < row.on
        expect galley.boat_days().has(boat) and row.use_by == boat + galley.foods[row.food].keeps
      }
    }

    for food in 0..3 {
      own = taken.filter(row => row.food == food)
      for on in 2..=6 {
        for sitting in Sitting.all {
          expect own.filter(row => row.on == on and row.sitting == sitting).sum(row => row.halves)
            == galley.halves_needed(on, sitting, food)
        }

        expect own.filter(row => row.boat is none and row.use_by == on).sum(row => row.halves)
          <= 2 * galley.stores
            .filter(stock => stock.0 == food and stock.2 == on)
            .sum(stock => Int(stock.1))
      }
    }

    for boat in galley.boat_days() {
      var lines: List<Text> = ["date|boat|ingredient|cases|case|use_by"]
      for at, food in galley.foods {
        cases = taken
          .filter(row => row.food == at and row.boat == boat)
          .sum(row => row.halves)
          .ceil_div(2 * food.case)
        if cases > 0 {
          lines.push(
            "{day(boat)}|Boat {boat}|F{at}|{cases}|{food.case} ea|{day(boat + food.keeps)}"
          )
        }
      }

      form = read_file("out/order-{day(boat)}.csv") else panic("each boat has an order")
      expect csv.rows(form, ',').map(row => row.join("|")) == lines
    }
  })
}

// Copies the orders of these boats into sent/, and marks them. They come this many days late.
fn Galley.send(self, boats: [Int], delay: Int = 0) {
  var rows = List<Text>()
  for on in @boat_days() {
    if boats.has(on) {
      write_file("in/sent/{on}.csv", read_order(on) else panic("each open boat has an order"))
      rows.push("{day(on + delay)},Boat {on},{on}.csv")
    } else if not boats.has(on - delay) {
      rows.push("{day(on)},Boat {on},")
    }
  }

  write_table("boats", "date,boat,sent", rows)
}

fn read_order(on: Int) -> Text? { read_file("out/order-{day(on)}.csv") }

test "marking a plan's own orders as sent leaves the others as they were" (
  galley: Galley,
  is_sent: [Bool; 7],
) with scenarios {
  with_machine(() => {
    galley.write()
    late = each(0, 1)
    if run_late(late).exit_code != 0 { return }
    expected = galley.boat_days().map(on => if is_sent[on] { none } else { read_order(on) })
    galley.send(galley.boat_days().filter(on => is_sent[on]))
    run = run_late(late)
    expect run.exit_code == 0 and not run.stdout.contains("never opened")
    expect galley.boat_days().map(read_order) == expected
  })
}

test "after a delay and new head counts, the sheets keep to what was sent, and the rest is listed" (
  galley: Galley,
  is_sent: [Bool; 7],
  delay: Pick,
  heads: [Some; 7],
) with scenarios {
  with_machine(() => {
    galley.write()
    if run_command("in out").exit_code != 0 { return }
    sent_boats = galley.boat_days().filter(on => is_sent[on]).sorted()
    galley.send(sent_boats, delay)
    write_table("crew", "date,heads", List.filled_by(7, on => "{day(on)},{heads[on]}"))
    run = run_command("in out")
    if run.exit_code != 0 {
      expect run.exit_code == 1 and run.stderr.contains("is short of")
      return
    }

    taken = [2, 3, 4, 5, 6].flat_map(read_sheet)
    for row in taken { expect (row.boat else 0) < row.on <= row.use_by }
    var unopened = ""
    for on in sent_boats {
      var own = taken.filter(row => row.boat == on + delay)
      form = read_file("in/sent/{on}.csv") else panic("it was sent")
      for cells in csv.rows(form, ',')[1..] {
        [_, _, name, count, case, use_by] = cells else panic("an order has six columns")
        food = name[1..].to_int() else panic("it's a food")
        halves = own
          .filter(row => row.food == food and row.use_by == day_of(use_by))
          .sum(row => row.halves)
        own.retain(row => row.food != food or row.use_by != day_of(use_by))
        left =
          (count.to_int() else panic("it's a count")) - halves.ceil_div(2 * galley.foods[food].case)
        expect left >= 0
        if left > 0 {
          unopened.add("{day(on + delay)} Boat {on}: {left} x {case} {name}, use by {use_by}\n")
        }
      }

      expect own == []
    }

    expect (run.stdout.cut_text("Sent, but never opened:\n").1 else "").starts_with(unopened)
    expect run.stdout.count(" x ") == unopened.count(" x ")
  })
}
