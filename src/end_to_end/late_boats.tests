// Plans with --late.
import server/scenarios { read_file, run_command }
import ../main { with_machine }
import ./galleys { load, planned, read_order, refusal, write_lunches, write_sent, write_table }

// Bread for 100 on each of these days, with Skua on day 1 and Tern on day 5.
fn write_bread_days(days: [Int], tern_sent: Str = "") {
  write_lunches(days.map(on => (on, 100, "Bread")), [
    "2027-03-01,Skua,",
    "2027-03-05,Tern,{tern_sent}",
  ])
}

test "with --late, an earlier boat carries for the days that the next may miss" with scenarios {
  with_machine(() => {
    write_bread_days([4, 6, 7, 8])
    for (option, late, skua, tern) in [
      ("", none, 1, 3),
      ("--late 0 ", none, 1, 3),
      ("--late 1 ", some("1 day"), 2, 2),
      ("--late 2 ", some("2 days"), 3, 1),
    ] {
      loads = [load(1, "Skua", foods: 1, cases: skua), load(5, "Tern", foods: 1, cases: tern)]
      expected = planned(4, loads, late)
      expect run_command("{option}in out") == expected
      expect read_file("out/galley-summary.txt") == expected.stdout
    }
  })
}

test "with --late, the orders and the sheets keep the dates in boats.csv" with scenarios {
  with_machine(() => {
    write_lunches(
      [3, 4, 7, 8].map(on => (on, 100, "Custard")),
      ["2027-03-01,Skua,", "2027-03-05,Tern,"],
      milk_keeps: 10,
    )
    write_table("stores", "ingredient,amount,use_by", ["Milk,25 l,2027-03-04"])
    expect run_command("--late 2 in out") == planned(
      4,
      [load(1, "Skua", foods: 1, cases: 3), load(5, "Tern", foods: 1, cases: 2)],
      late: "2 days",
    )
    expect read_order(5)?.ends_with("\n2027-03-05,Tern,Milk,2,12 l,2027-03-15\r\n") == true
    expect read_order(7) is none
    expect read_file("out/kitchen-2027-03-08.txt")
        ?.contains("19 l  Milk  from boat of 2027-03-05, use by 2027-03-15")
      == true
  })
}

test "a sent boat may be late too" with scenarios {
  with_machine(() => {
    write_bread_days([4, 6, 7, 8], tern_sent: "a.csv")
    write_sent("a", ["Flour,3,10 kg,forever"])
    expect run_command("--late 2 in out")
      == planned(
        4,
        [load(1, "Skua", foods: 1, cases: 3), load(5, "Tern (sent)", foods: 1, cases: 3)],
        late: "2 days",
        unopened: ["2027-03-05 Tern: 2 x 10 kg Flour"],
      )
  })
}

test "a shortage says so if a boat may be late, whether it's open or sent" with scenarios {
  with_machine(() => {
    write_bread_days([3, 4, 6, 7, 8])
    write_table("boats", "date,boat,sent", [
      "2027-03-01,Skua,{each("", "a.csv")}",
      "2027-03-05,Tern,",
    ])
    write_sent("a", ["Flour,9,10 kg,forever"])
    expect run_command("--late 2 in out") == refusal(1, [
      "2027-03-03 Lunch is short of Flour by 10 kg: the boat of 2027-03-01 may be late",
      "nothing was written: change the menu, the stores or the boats",
    ])
    expect read_file("out/galley-summary.txt") is none
  })
}

test "--late takes a whole number from 0 to 30" with scenarios {
  with_machine(() => {
    write_bread_days([4, 6, 7, 8])
    write_table("stores", "ingredient,amount,use_by", ["Flour,40 kg,forever"])
    for days in ["31", "-1", "1.5", "two", "2d", "99999999999999999999", ""] {
      run = run_command("in out --late {days}")
      expect run.exit_code == 2 and run.stdout == "" and run.stderr.contains("--late")
      expect read_file("out/galley-summary.txt") is none
    }

    expect run_command("--late 30 in out") == planned(
      4,
      [load(1, "Skua", foods: 0, cases: 0), load(5, "Tern", foods: 0, cases: 0)],
      late: "30 days",
    )
    expect run_command("--help").stdout.contains("--late N")
  })
}
