// Each recipe or file is either ordered as the cook meant it, or reported.
import server/scenarios { CommandResult, read_file, run_command, write_file }
import ../helpers { recipe_text, with_directions }
import ../main { with_machine }
import ./galleys { load, planned, refusal, write_porridge, write_table }

// Plans one lunch of the recipe called Dish, for 100 heads and with nothing in stores.
fn run_dish(foods: Str, recipe_file: [u8]) -> CommandResult {
  write_file("in/recipes/a.mmf", recipe_file)
  write_table("catalog", "ingredient,case,keeps,also", [foods])
  write_table("menu", "date,meal,recipe", ["2027-03-02,Lunch,Dish"])
  write_table("crew", "date,heads", ["2027-03-02,100"])
  write_table("stores", "ingredient,amount,use_by", [])
  write_table("boats", "date,boat", ["2027-03-01,Skua"])
  run = run_command("in out")
  expect (read_file("out/galley-summary.txt") is none) == (run.exit_code != 0)
  run
}

fn mistake_at(line: Int, message: Str) -> CommandResult {
  refusal(2, ["recipes/a.mmf:{line}: {message}", "nothing was written"])
}

fn could_be(line: Str, own: Str, other: Str) -> CommandResult {
  advice = "rewrite the line, or list its wording under \"also\" in the catalog"
  mistake_at(6, "\"{line}\" could be \"{own}\" or \"{other}\": {advice}")
}

fn latin1(text: Str) -> List<u8> { text.char_list().map(char => u8(Int(char))) }

test "milk isn't ordered for a line that may mean coconut milk" with scenarios {
  with_machine(() => {
    expect run_dish("Milk,1 l,7,\nCoconut milk,1 l,forever,", recipe_text("Dish", "1 servings", [
      "1|c|Milk, coconut",
    ])) == could_be("Milk, coconut", "Milk", "Coconut milk")

    expect run_dish(
      "Flour,1 kg,forever,\nWhole wheat flour,1 kg,forever,",
      recipe_text("Dish", "4 servings", ["500|g|FLOUR (whole", "||-wheat sifted)"]),
    ) == could_be("FLOUR (whole wheat sifted)", "Flour", "Whole wheat flour")
  })
}

test "a shorter name isn't ordered for a line that spells a longer one" with scenarios {
  with_machine(() => {
    foods = """
      Chicken,1 kg,30,
      Bones,1 kg,30,
      Pepper,1 kg,30,
      "Pepper, green",1 kg,30,
      Flour,1 kg,30,
      "Flour, self-raising",1 kg,30,
      """
    stock = recipe_text("Chicken Stock", "2 kg", ["1|kg|Bones"])
    (line, own, other) = each(
      ("Chicken, stock", "Chicken", "Chicken Stock"),
      ("Pepper, green—chopped", "Pepper", "Pepper, green"),
      ("Flour, self-\n||-raising", "Flour", "Flour, self-raising"),
    )

    dish = recipe_text("Dish", "10 servings", "1|kg|{line}".lines())
    expect run_dish(foods, dish + stock) == could_be(line.replace("\n||-", " "), own, other)
  })
}

test "a dash in a Windows file doesn't hide coconut milk" with scenarios {
  with_machine(() => {
    dish = recipe_text("Dish", "10 servings", ["1|l|Milk, coconut\u{97}canned"])
    bytes = each(latin1(dish), copy dish.bytes)
    expect run_dish("Milk,1 l,7,\nCoconut milk,1 l,forever,", bytes)
      == could_be("Milk, coconut\u{fffd}canned", "Milk", "Coconut milk")
  })
}

test "listing a line's wording under either food settles it" with scenarios {
  with_machine(() => {
    foods = """
      Milk,1 l,7,
      Coconut milk,2 l,forever,"Milk, coconut"
      Tomatoes,5 kg,7,"Tomatoes, chopped"
      Chopped tomatoes,1 kg,forever,
      """
    entries = ["1|l|Milk (coconut)", "500|ml|Milk; warm", "2|kg|Tomatoes; chopped"]
    expect run_dish(foods, recipe_text("Dish", "10 servings", entries))
      == planned(1, [load(1, "Skua", foods: 3, cases: 14)])
  })
}

test "listing a line's wording settles a longer name too, for either food" with scenarios {
  with_machine(() => {
    (line, also) = each(
      ("Chicken, stock", "Chicken, stock"),
      ("Chicken (stock); hot", "Chicken, stock"),
      ("Chicken, stock—hot", "Chicken, stock—hot"),
      ("Chicken, stock-\n||-pot", "Chicken, stock- pot"),
    )

    (foods, cases) = each(
      ("Chicken,1 kg,30,\"{also}\"", 10),
      ("Chicken,1 kg,30,\nChicken Stock,made,,\"{also}\"", 5),
    )

    dish = recipe_text("Dish", "10 servings", "1|kg|{line}".lines())
    stock = recipe_text("Chicken Stock", "2 kg", ["1|kg|Bones"])
    expect run_dish("{foods}\nBones,1 kg,30,", dish + stock)
      == planned(1, [load(1, "Skua", foods: 1, cases: cases)])
  })
}

test "a supplier's six 5 lb bags aren't taken for 1 1/5 lb" with scenarios {
  with_machine(() => {
    dish = recipe_text("Dish", "10 servings", ["3|lb|Chicken"])
    expect run_dish("Chicken,6/5 lb,30,", dish) == refusal(2, [
      "catalog.csv:2: case should be the case's whole size, such as 30 lb or 0.5 gal, but is "
        + "\"6/5 lb\"",
      "nothing was written",
    ])
    expect run_dish("Chicken,30 lb,30,", dish) == planned(1, [load(1, "Skua", foods: 1, cases: 1)])
  })
}

test "a yield isn't passed over because it's a range, or is under another line" with scenarios {
  with_machine(() => {
    (makes, line, message) = each(
      (
        "20-24 servings\nServings: 1",
        4,
        "can't read the yield \"20-24 servings\": write one amount, such as 8 servings or 2 qt",
      ),
      ("10 servings\nSource: Mum\nServings: 5", 6, "this recipe already has a different yield"),
    )

    expect run_dish("Flour,1 kg,30,", recipe_text("Dish", makes, ["1|kg|Flour"]))
      == mistake_at(line, message)
  })
}

// Writes a dish for ten, whose body starts on line 6.
fn dish_of(body: [Str]) -> Text {
  recipe_text("Dish", "10 servings", []).replace("\nMMMMM\n", "\n{body.join("\n")}\nMMMMM\n")
}

test "a continued line doesn't join the other list's ingredient" with scenarios {
  with_machine(() => {
    foods = "Chicken,1 kg,30,\nChicken thighs,5 kg,30,\nFlour,1 kg,30,"
    both = "      1 kg Chicken                             1 kg Flour; sifted"
    expect run_dish(foods, dish_of([both, "", "           -thighs"])) == mistake_at(
      8,
      "can't tell which ingredient this line continues: remove the blank lines between the "
        + "ingredients",
    )
    expect run_dish(foods, dish_of([both, "           -thighs"]))
      == planned(1, [load(1, "Skua", foods: 2, cases: 12)])
  })
}

test "an ingredient beside a heading is ordered, though it ends with a dash" with scenarios {
  with_machine(() => {
    dish = dish_of([
      "      1 kg Flour; sifted                       1 kg Sugar",
      "           -----TOPPING-----                   1 kg Butter; at room-",
      "      1 kg Milk; cold                               -temperature",
    ])

    foods = ["Flour", "Sugar", "Butter", "Milk"].map(name => "{name},1 kg,30,").join("\n")
    expect run_dish(foods, dish) == planned(1, [load(1, "Skua", foods: 4, cases: 40)])
    expect read_file("out/kitchen-2027-03-02.txt")?.contains("10 kg  Butter; at room- temperature")
      == true
  })
}

test "six rolls aren't taken for six batches" with scenarios {
  with_machine(() => {
    advice = "give the line a unit, or the recipe a yield in pieces"
    rolls = recipe_text("Dish", "6 servings", ["6||Rolls"])
      + recipe_text("Rolls", "12 servings", ["1|kg|Flour"])
    expect run_dish("Flour,1 kg,forever,", rolls)
      == mistake_at(6, "can't tell how much of \"Rolls\" this is: {advice}")

    gravy = recipe_text("Dish", "10 servings", ["1 1/2||gravy"])
      + recipe_text("Gravy", "2 l", ["300|g|Butter"])
    expect run_dish("Butter,1 kg,60,", gravy)
      == mistake_at(6, "can't tell how much of \"Gravy\" this is: {advice}")
  })
}

test "a number with no unit may be of pieces, or a share of one batch" with scenarios {
  with_machine(() => {
    texts = [
      recipe_text("Dish", "10 servings", ["6||Rolls", "1||Pie crust", "1/2||Gravy"]),
      recipe_text("Rolls", "12 rolls", ["1|kg|Flour"]),
      recipe_text("Pie crust", "8 servings", ["200|g|Flour"]),
      recipe_text("Gravy", "2 l", ["300|g|Butter"]),
    ]
    expect run_dish("Flour,1 kg,forever,\nButter,1 kg,60,", texts.join(""))
      == planned(1, [load(1, "Skua", foods: 2, cases: 9)])
  })
}

test "beef that's measured in a direction isn't left off the order" with scenarios {
  with_machine(() => {
    dish = with_directions(recipe_text("Dish", "10 servings", ["500|g|Flour"]), "Scant 2 lb beef.")
    expect run_dish("Flour,1 kg,forever,\nbeef,5 kg,30,", dish) == mistake_at(
      8,
      "this direction measures \"beef\", which isn't among the recipe's ingredients: list it there",
    )
  })
}

test "a direction may measure one of its recipe's ingredients" with scenarios {
  with_machine(() => {
    dish = recipe_text("Dish", "10 servings", ["500|g|Flour", "250|g|Butter; soft"])
    foods = "Flour,1 kg,forever,\nButter,1 kg,60,"
    expect run_dish(foods, with_directions(dish, "  Add 2 tb butter."))
      == planned(1, [load(1, "Skua", foods: 2, cases: 8)])
  })
}

test "reads Latin-1, and UTF-8 with a byte-order mark" with scenarios {
  with_machine(() => {
    write_porridge()
    text = recipe_text("Porridge", "4", ["1|l|Crème"])
    write_file("in/catalog.csv", "ingredient,case,keeps\nOats,1 kg,9\nCrème,1 l,9\n")
    for bytes in [latin1(text), concat(["\u{feff}", text])] {
      write_file("in/recipes/a.mmf", bytes)
      expect run_command("in out").stdout.ends_with(" 15\n")
    }
  })
}

test "every file in recipes/ is read, unless its name starts with a dot" with scenarios {
  with_machine(() => {
    write_porridge()
    namesake = recipe_text("Porridge", "4", ["1|l|Milk"])
    write_file("in/recipes/.a.mmf.swp", namesake)
    expect run_command("in out").exit_code == 0
    write_file("in/recipes/OLD", namesake)
    expect run_command("in out").stderr.contains("is also the title at")
  })
}
