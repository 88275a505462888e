// These tests run the real main on a simulated machine.
import sim
import server/scenarios {
  CommandResult, main_host, check_all_or_nothing, check_concurrent, read_file, run_command,
  write_file,
}
import ./helpers { recipe_text }

fn with_galley(scene: fn()) {
  scenarios.run(main, autostart: false, () => {
    write_file("in/recipes/a.mmf", recipe_text("Porridge", "4", ["400|g|Oats", "1|l|Milk"]))
    write_file("in/catalog.csv", "ingredient,case,keeps\nOats,25 kg,forever\nMilk,12 l,3\n")
    write_file("in/menu.csv", "date,meal,recipe\n2027-03-02,Breakfast,Porridge\n")
    write_file("in/crew.csv", "date,heads\n2027-03-02,60\n")
    write_file("in/stores.csv", "ingredient,amount,use_by\nOats,6 kg,forever\n")
    write_file("in/boats.csv", "date,boat\n2027-03-01,Skua\n")
    scene()
  })
}

fn move_boat_to(date: Str) { write_file("in/boats.csv", "date,boat\n{date},Skua\n") }

fn refusal(exit_code: u8, lines: [Str]) -> CommandResult {
  CommandResult { exit_code, stderr: lines.map(line => "galley: {line}\n").join("") }
}

test "writes the sheets, the orders and the summary" with scenarios {
  with_galley(() => {
    summary = "Planned 1 meal.\n\nDate        Boat  Foods  Cases\n2027-03-01  Skua      1      2\n"
    expect run_command("in out") == CommandResult { stdout: summary }
    expect read_file("out/galley-summary.txt") == summary
    expect read_file("out/order-2027-03-01.csv")?.ends_with("Skua,Milk,2,12 l,2027-03-04\r\n")
      == true
    expect read_file("out/kitchen-2027-03-02.txt")?.contains("Porridge: make 60 servings") == true
  })
}

test "a new plan leaves nothing of the old one" with scenarios {
  with_galley(() => {
    expect run_command("in out").exit_code == 0
    move_boat_to("2027-02-28")
    expect run_command("in out").exit_code == 0
    expect read_file("out/order-2027-03-01.csv") is none
    expect read_file("out/order-2027-02-28.csv") is not none
  })
}

test "a shortage writes nothing" with scenarios {
  with_galley(() => {
    move_boat_to("2027-03-02")
    expect run_command("in out") == refusal(1, [
      "2027-03-02 Breakfast is short of Milk by 15 l: no boat comes before that day",
      "nothing was written: change the menu, the stores or the boats",
    ])
    expect read_file("out/galley-summary.txt") is none
  })
}

test "mistakes are reported together, with their places" with scenarios {
  with_galley(() => {
    write_file("in/recipes/a.mmf", recipe_text("Porridge", "4", ["1|c|Oats", "1|l|Mi\u{1b}lk"]))
    expect run_command("in out") == refusal(2, [
      "recipes/a.mmf:6: can't convert \"Oats\" from cup to kg without a density in the catalog",
      "recipes/a.mmf:7: \"Mi\u{fffd}lk\" isn't in the catalog, and isn't a recipe",
      "nothing was written",
    ])
    expect run_command("x out") == refusal(2, ["x/recipes: no such file or folder"])
    expect run_command("in").exit_code == 2
  })
}

test "reads Latin-1, and UTF-8 with a byte-order mark" with scenarios {
  with_galley(() => {
    text = recipe_text("Porridge", "4", ["1|l|Crème"])
    write_file("in/catalog.csv", "ingredient,case,keeps\nOats,1 kg,9\nCrème,1 l,9\n")
    for bytes in [text.char_list().map(char => u8(Int(char))), concat(["\u{feff}", text])] {
      write_file("in/recipes/a.mmf", bytes)
      expect run_command("in out").stdout.ends_with(" 15\n")
    }
  })
}

test "a folder with the cook's own files isn't replaced" with scenarios {
  with_galley(() => {
    expect run_command("in in")
      == refusal(3, ["can't save the plan in in: it holds boats.csv, which isn't part of a plan"])

    write_file("mine/order-2027-03-01.csv", "mine")
    expect run_command("in mine").exit_code == 3

    expect run_command("in out").exit_code == 0
    name = each(
      "out/notes.txt",
      "out/.notes",
      "out/order-extra.csv",
      "out/order-2027-03-01.csv.bak",
      "out/order-2027-03-01.txt",
      "out/kitchen-2027-03-02 (2).txt",
      "out/kitchen-2027-03-09.txt/notes",
    )
    write_file(name, "mine")
    expect run_command("in out").exit_code == 3
    expect read_file(name) == "mine"
  })
}

// The last check follows the last sheet. A file that's added after it is lost, as NOTES.md says.
test "a file that the cook adds while the plan is being written is kept" with scenarios {
  with_galley(() => {
    expect run_command("in out").exit_code == 0
    for operation in 1..=200 {
      (run, is_at_last_sheet) = sim.pause_at_file_operation(
        operation,
        1m,
        () => run_command("in out"),
        _ => {
          write_file("out/notes.txt", "mine")
          main_host().edit_disk(
            disk => disk.files.any(
              (path, _) => path.contains(".partial") and path.contains("kitchen-")
            )
          )
        },
      )

      expect run.exit_code == 3 and read_file("out/notes.txt") == "mine"
      expect read_file("out/order-2027-03-01.csv") is not none
      if is_at_last_sheet == true { return }
      main_host().edit_disk(disk => { _ = disk.files.swap_remove("out/notes.txt") })
    }

    panic("the run writes a sheet")
  })
}

test "whatever fails, the folder holds the old plan or the new one" with scenarios {
  with_galley(() => {
    expect run_command("in out").exit_code == 0
    move_boat_to("2027-02-28")
    check_all_or_nothing("in out")
  })
}

test "two runs at once act as if one ran after the other" with scenarios {
  with_galley(() => check_concurrent("in out", "in out", busy: ["it's busy"]))
}
