// These tests, and those in end_to_end/, run the real main on a simulated machine.
import server/scenarios { CommandResult, read_file, run_command, write_file }
import ./helpers { recipe_text }
import ./end_to_end/galleys { move_boat_to, refusal, write_porridge }

// Runs a scene on an empty machine.
pub fn with_machine(scene: fn()) { scenarios.run(main, autostart: false, scene) }

test "writes the sheets, the orders and the summary" with scenarios {
  with_machine(() => {
    write_porridge()
    summary = "Planned 1 meal.\n\nDate        Boat  Foods  Cases\n2027-03-01  Skua      1      2\n"
    expect run_command("in out") == CommandResult { stdout: summary }
    expect read_file("out/galley-summary.txt") == summary
    expect read_file("out/order-2027-03-01.csv")?.ends_with("Skua,Milk,2,12 l,2027-03-04\r\n")
      == true
    expect read_file("out/kitchen-2027-03-02.txt")?.contains("Porridge: make 60 servings") == true
  })
}

test "a shortage writes nothing" with scenarios {
  with_machine(() => {
    write_porridge()
    move_boat_to("2027-03-02")
    expect run_command("in out") == refusal(1, [
      "2027-03-02 Breakfast is short of Milk by 15 l: no boat comes before that day",
      "nothing was written: change the menu, the stores or the boats",
    ])
    expect read_file("out/galley-summary.txt") is none
  })
}

test "mistakes are reported together, with their places" with scenarios {
  with_machine(() => {
    write_porridge()
    write_file("in/recipes/a.mmf", recipe_text("Porridge", "4", ["1|c|Oats", "1|l|Mi\u{1b}lk"]))
    expect run_command("in out") == refusal(2, [
      "recipes/a.mmf:6: can't convert \"Oats\" from cup to kg without a density in the catalog",
      "recipes/a.mmf:7: \"Mi\u{fffd}lk\" isn't in the catalog, and isn't a recipe",
      "nothing was written",
    ])
    expect run_command("x out") == refusal(2, ["x/recipes: no such file or folder"])
    expect run_command("in").exit_code == 2
  })
}
