// The owner's sample galleys, each of which goes through the whole program.
import server/scenarios { CommandResult, read_file, run_command, write_file }
import ../helpers { recipe_text }
import ../main { with_machine }
import ./galleys { load, planned, refusal, write_table }

// Dish for 100 on 4 March, with a boat on the 1st and nothing in stores, unless a sample says
// otherwise.
data Sample {
  recipes: List<Text>,
  foods: List<Text>,
  menu: List<Text> = ["2027-03-04,Lunch,Dish,"],
  crew: List<Text> = ["2027-03-04,100"],
  boats: List<Text> = ["2027-03-01,Skua"],
  stores: List<Text> = [],
}

fn Sample.run(self, arguments: Str = "in out") -> CommandResult {
  write_file("in/recipes/a.mmf", @recipes.join(""))
  write_table("catalog", "ingredient,case,keeps,density,pieces,also", @foods)
  write_table("menu", "date,meal,recipe,per_head", @menu)
  write_table("crew", "date,heads", @crew)
  write_table("boats", "date,boat", @boats)
  write_table("stores", "ingredient,amount,use_by", @stores)
  run_command(arguments)
}

fn dish(entries: [Str]) -> Text { recipe_text("Dish", "10 servings", entries) }

test "amounts per serving, cans, cups and large pieces all come to cases" with scenarios {
  with_machine(() => {
    sample = Sample {
      recipes: [dish(["2|x|Eggs", "3|cn|Tomatoes", "4|c|Flour", "2|lg|Onions", "1|l|Water"])],
      foods: [
        "Eggs,5 dozen,21,,,",
        "Tomatoes,6 kg,forever,,can = 400 g,",
        "Flour,2 kg,90,125 g/cup,,",
        "Onions,1 kg,30,,ea = 150 g; lg = 250 g,",
        "Water,tap,,,,",
      ],
    }

    expect sample.run() == planned(1, [load(1, "Skua", foods: 4, cases: 14)])
  })
}

test "a stock is served and used under its other name" with scenarios {
  with_machine(() => {
    sample = Sample {
      recipes: [
        recipe_text("Soup", "2 l", ["1|kg|Broth; hot", "500|g|Peas", "||Salt"]),
        recipe_text("Stock", "3 l", ["1|kg|Bones", "||Salt", "0||Bay leaf"]),
      ],
      foods: ["Peas,1.5 kg,forever,,,", "Bones,2 kg,30,,,", "Stock,made,,1 g/ml,,Broth"],
      menu: ["2027-03-04,Lunch,Soup,250 ml", "2027-03-04,Lunch,Broth,125 ml"],
      crew: ["2027-03-04,72"],
    }

    stdout = planned(1, [load(1, "Skua", foods: 2, cases: 6)]).stdout
      + "\nThese have no quantity, so nothing was ordered for them. Check them by hand.\n"
      + "Salt      in Soup, Stock\nBay leaf  in Stock\n"
    expect sample.run() == CommandResult { stdout }
  })
}

test "the stores are kept for the meal that the boat's milk won't reach" with scenarios {
  with_machine(() => {
    sample = Sample {
      recipes: [dish(["2|l|Milk"])],
      foods: ["Milk,12 l,2,,,"],
      menu: ["2027-03-02,Lunch,Dish,", "2027-03-09,Lunch,Dish,"],
      crew: ["2027-03-02,100", "2027-03-09,100"],
      stores: ["Milk,20 l,2027-03-09"],
    }

    expect sample.run() == planned(2, [load(1, "Skua", foods: 1, cases: 2)])
  })
}

test "milk keeps no longer for --late" with scenarios {
  with_machine(() => {
    sample = Sample {
      recipes: [dish(["2|l|Milk"])],
      foods: ["Milk,12 l,4,,,"],
      menu: ["2027-03-10,Lunch,Dish,"],
      crew: ["2027-03-10,100"],
      boats: ["2027-03-05,Tern"],
    }

    expect sample.run("--late 2 in out") == refusal(1, [
      "2027-03-10 Lunch is short of Milk by 20 l: it won't keep from the boat of 2027-03-05",
      "nothing was written: change the menu, the stores or the boats",
    ])
  })
}

test "an old DOS recipe has two lists, a tab, a heading and a continued line" with scenarios {
  with_machine(() => {
    recipe = """
      ---------- Recipe via Meal-Master (tm) v7.04
            Title: Dish
         Servings: 10

            1 kg Flour                               1 kg Sugar
      2\tkg Butter
      -----FILLING-----
            1 kg Chicken                                  -thighs

        Bake.

      -----

      """
    sample = Sample {
      recipes: [recipe.replace("\n", "\r\n")],
      foods: [
        "Flour,1 kg,30,,,",
        "Sugar,1 kg,30,,,",
        "Butter,10 kg,30,,,",
        "Chicken,1 kg,30,,,",
        "Chicken thighs,5 kg,30,,,",
      ],
    }

    expect sample.run() == planned(1, [load(1, "Skua", foods: 4, cases: 24)])
  })
}

test "a dish and its sauce can't contain each other" with scenarios {
  with_machine(() => {
    sample = Sample {
      recipes: [dish(["1|l|Sauce"]), recipe_text("Sauce", "2 l", ["1/2||Dish"])],
      foods: ["Flour,1 kg,30,,,"],
    }

    expect sample.run() == refusal(2, [
      "recipes/a.mmf:1: a recipe can't contain itself: Dish -> Sauce -> Dish",
      "nothing was written",
    ])
  })
}

test "the cook's notes are kept, and no plan is saved over them" with scenarios {
  with_machine(() => {
    write_file("out/notes.txt", "Ring the supplier.\n")
    sample = Sample { recipes: [dish(["2|l|Milk"])], foods: ["Milk,12 l,7,,,"] }
    expect sample.run()
      == refusal(3, ["can't save the plan in out: it holds notes.txt, which isn't part of a plan"])
    expect read_file("out/notes.txt") == "Ring the supplier.\n"
  })
}

test "Rice is a bought food in a recipe, and a recipe on the menu" with scenarios {
  with_machine(() => {
    sample = Sample {
      recipes: [
        dish(["2|kg|Rice; washed"]),
        recipe_text("Rice", "10 servings", ["1|kg|Rice", "100|g|Butter"]),
      ],
      foods: ["Rice,5 kg,forever,,,", "Butter,1 kg,30,,,"],
      menu: ["2027-03-04,Lunch,Dish,", "2027-03-04,Lunch,Rice,"],
    }

    expect sample.run() == planned(1, [load(1, "Skua", foods: 2, cases: 7)])
  })
}
