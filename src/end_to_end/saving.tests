// The output folder holds one whole plan, and the cook's own files are kept.
import sim
import server/scenarios {
  check_all_or_nothing, check_concurrent, main_host, read_file, run_command, write_file,
}
import ../main { with_machine }
import ./galleys { move_boat_to, refusal, write_porridge, write_table }

test "a new plan leaves nothing of the old one" with scenarios {
  with_machine(() => {
    write_porridge()
    expect run_command("in out").exit_code == 0
    move_boat_to("2027-02-28")
    expect run_command("in out").exit_code == 0
    expect read_file("out/order-2027-03-01.csv") is none
    expect read_file("out/order-2027-02-28.csv") is not none
  })
}

test "a folder with the cook's own files isn't replaced" with scenarios {
  with_machine(() => {
    write_porridge()
    expect run_command("in in")
      == refusal(3, ["can't save the plan in in: it holds boats.csv, which isn't part of a plan"])

    write_file("mine/order-2027-03-01.csv", "mine")
    expect run_command("in mine").exit_code == 3

    expect run_command("in out").exit_code == 0
    name = each(
      "out/notes.txt",
      "out/.notes",
      "out/order-extra.csv",
      "out/order-2027-03-01.csv.bak",
      "out/order-2027-03-01.txt",
      "out/kitchen-2027-03-02 (2).txt",
      "out/kitchen-2027-03-09.txt/notes",
    )
    write_file(name, "mine")
    expect run_command("in out").exit_code == 3
    expect read_file(name) == "mine"
  })
}

test "sent/ is never the output folder, whatever it holds" with scenarios {
  with_machine(() => {
    write_porridge()
    out = each("in/sent", "in/sent/", "./in/recipes/../sent")
    refused = refusal(3, [
      "can't save the plan in {out}: that folder is for the orders that are already sent",
    ])
    expect run_command("in {out}") == refused

    // The cook has copied a whole plan there, so it looks like one that may be replaced.
    expect run_command("in in/plan").exit_code == 0
    for name in ["galley-summary.txt", "order-2027-03-01.csv"] {
      write_file("in/sent/{name}", read_file("in/plan/{name}") else panic("it's in the plan"))
    }

    write_table("boats", "date,boat,sent", ["2027-03-01,Skua,order-2027-03-01.csv"])
    expect run_command("in {out}") == refused
    expect read_file("in/sent/order-2027-03-01.csv") is not none
  })
}

// The last check follows the last sheet. A file that's added after it is lost, as README.md says.
test "a file that the cook adds while the plan is being written is kept" with scenarios {
  with_machine(() => {
    write_porridge()
    expect run_command("in out").exit_code == 0
    for operation in 1..=200 {
      (run, is_at_last_sheet) = sim.pause_at_file_operation(
        operation,
        1m,
        () => run_command("in out"),
        _ => {
          write_file("out/notes.txt", "mine")
          main_host().edit_disk(
            disk => disk.files.any(
              (path, _) => path.contains(".partial") and path.contains("kitchen-")
            )
          )
        },
      )

      expect run.exit_code == 3 and read_file("out/notes.txt") == "mine"
      expect read_file("out/order-2027-03-01.csv") is not none
      if is_at_last_sheet == true { return }
      main_host().edit_disk(disk => { _ = disk.files.swap_remove("out/notes.txt") })
    }

    panic("the run writes a sheet")
  })
}

test "whatever fails, the folder holds the old plan or the new one" with scenarios {
  with_machine(() => {
    write_porridge()
    expect run_command("in out").exit_code == 0
    move_boat_to("2027-02-28")
    check_all_or_nothing("in out")
  })
}

test "two runs at once act as if one ran after the other" with scenarios {
  with_machine(() => {
    write_porridge()
    check_concurrent("in out", "in out", busy: ["it's busy"])
  })
}
