// Plans around orders that are already sent.
import file_details
import server/scenarios { main_host, read_file, run_command, write_file }
import ../helpers { recipe_text }
import ../main { with_machine }
import ./galleys { load, planned, refusal, write_lunches, write_sent, write_table }

test "a sent boat brings what its file lists, and gets no order" with scenarios {
  with_machine(() => {
    write_lunches(
      [(2, 100, "Bread Custard"), (6, 250, "Bread Custard")],
      ["2027-03-01,Skua,", "2027-03-05,Tern,"],
    )
    expect run_command("in out").exit_code == 0
    write_table("boats", "date,boat,sent", ["2027-03-01,Skua,a.csv", "2027-03-05,Tern,"])
    write_sent("a", ["Flour,2,10 kg,forever", "Milk,2,12 l,2027-03-08"])
    write_file("in/sent/old.csv", "not an order\n")
    write_file("in/sent/older/a.csv", "nor this\n")
    expect run_command("in out") == planned(2, [
      load(1, "Skua (sent)", foods: 2, cases: 4),
      load(5, "Tern", foods: 2, cases: 6),
    ])
    expect read_file("out/order-2027-03-01.csv") is none
    expect read_file("out/order-2027-03-05.csv") is not none
    expect read_file("out/kitchen-2027-03-06.txt")
        ?.contains("4 l  Milk   from boat of 2027-03-01, use by 2027-03-08")
      == true
  })
}

test "fractions are read in recipes, the stores and sent orders" with scenarios {
  with_machine(() => {
    write_lunches([(2, 100, "Dish")], ["2027-02-27,Tern,a.csv", "2027-03-01,Skua,"])
    write_file("in/recipes/a.mmf", recipe_text("Dish", "10", ["1/2|ga|Milk", "1|kg|Flour"]))
    write_table("catalog", "ingredient,case,keeps", ["Milk,0.5 gal,30", "Flour,1 1/2 kg,30"])
    write_table("stores", "ingredient,amount,use_by", ["Flour,1/2 kg,forever"])
    write_sent("a", ["Milk,4,1/2 gal,2027-03-29"])
    expect run_command("in out") == planned(1, [
      load(-1, "Tern (sent)", foods: 1, cases: 4),
      load(1, "Skua", foods: 2, cases: 13),
    ])
  })
}

test "an open boat counts the sent cargo that comes after it" with scenarios {
  with_machine(() => {
    write_lunches(
      [(2, 100, "Bread"), (6, 450, "Bread")],
      ["2027-03-01,Skua,", "2027-03-03,Gannet,empty.csv", "2027-03-05,Tern,a.csv"],
    )
    write_sent("empty", [])
    write_sent("a", ["Flour,3,10 kg,forever"])
    expect run_command("in out") == planned(2, [
      load(1, "Skua", foods: 1, cases: 3),
      load(3, "Gannet (sent)", foods: 0, cases: 0),
      load(5, "Tern (sent)", foods: 1, cases: 3),
    ])
  })
}

test "sent milk is kept for the meal that the open boat's won't reach" with scenarios {
  with_machine(() => {
    write_lunches(
      [(4, 150, "Custard"), (10, 100, "Custard")],
      ["2027-03-01,Skua,a.csv", "2027-03-03,Tern,"],
      milk_keeps: 2,
    )
    write_sent("a", ["Milk,2,12 l,2027-03-20"])
    expect run_command("in out") == planned(2, [
      load(1, "Skua (sent)", foods: 1, cases: 2),
      load(3, "Tern", foods: 1, cases: 3),
    ])
  })
}

test "a delayed boat's food keeps no longer, and what's never opened is listed" with scenarios {
  with_machine(() => {
    write_lunches(
      [(7, 100, "Custard"), (8, 100, "Custard"), (9, 100, "Custard")],
      ["2027-03-07,Skua,a.csv", "2027-03-05,Tern,"],
    )
    write_sent("a", ["Milk,4,12 l,2027-03-08", "Flour,1,25 kg,forever"])
    expect run_command("in out")
      == planned(
        3,
        [load(5, "Tern", foods: 1, cases: 4), load(7, "Skua (sent)", foods: 2, cases: 5)],
        unopened: [
          "2027-03-07 Skua: 2 x 12 l Milk, use by 2027-03-08",
          "2027-03-07 Skua: 1 x 25 kg Flour",
        ],
      )
  })
}

test "on a tie the stores are used first, and then the earlier row" with scenarios {
  with_machine(() => {
    write_lunches([(2, 300, "Bread")], ["2027-03-01,Skua,a.csv"])
    write_table("stores", "ingredient,amount,use_by", ["Flour,5 kg,forever"])
    write_sent("a", [
      "Flour,1,50 lb,forever",
      "Milk,0,12 l,2027-03-08",
      "Plain flour,6,5 kg,forever",
    ])
    expect run_command("in out")
      == planned(1, [load(1, "Skua (sent)", foods: 1, cases: 7)], unopened: [
        "2027-03-01 Skua: 5 x 5 kg Flour",
      ])
  })
}

test "unopened cases go by date, in their own units, and before what has no quantity"
    with scenarios {
  with_machine(() => {
    write_lunches(
      [(6, 100, "Bread")],
      ["2027-03-04,Te\u{1b}rn,a.csv", "2027-03-02,Skua,", "2027-03-03,Auk,b.csv"],
    )
    write_file("in/recipes/a.mmf", recipe_text("Bread", "10", ["1|kg|Flour", "||Salt"]))
    write_sent("a", ["Flour,2,2.5 lb,forever", "Flour,1,10 kg,2027-03-03"])
    write_sent("b", ["Flour,21,500g,forever"])
    expect run_command("in out").stdout.ends_with("""
      Sent, but never opened:
      2027-03-03 Auk: 1 x 500 g Flour
      2027-03-04 Te\u{fffd}rn: 2 x 2 1/2 lb Flour
      2027-03-04 Te\u{fffd}rn: 1 x 10 kg Flour, use by 2027-03-03

      These have no quantity, so nothing was ordered for them. Check them by hand.
      Salt  in Bread

      """)
  })
}

test "a shortage says so if the last boat before the meal is sent" with scenarios {
  with_machine(() => {
    write_lunches(
      [(1, 5, "Custard"), (2, 121, "Custard"), (5, 5, "Custard"), (13, 5, "Custard")],
      ["2027-03-01,Skua,a.csv", "2027-03-05,Tern,"],
    )
    write_sent("a", ["Milk,2,12 l,2027-03-08"])
    is_sent = "the order for the boat of 2027-03-01 is already sent"
    expect run_command("in out") == refusal(1, [
      "2027-03-01 Lunch is short of Milk by 1 l: no boat comes before that day",
      "2027-03-02 Lunch is short of Milk by 200 ml: {is_sent}",
      "2027-03-05 Lunch is short of Milk by 1 l: {is_sent}",
      "2027-03-13 Lunch is short of Milk by 1 l: it won't keep from the boat of 2027-03-05",
      "nothing was written: change the menu, the stores or the boats",
    ])
  })
}

test "a mistake in a sent order is reported, even for food that no meal needs" with scenarios {
  with_machine(() => {
    write_lunches([(2, 100, "Bread")], ["2027-03-01,Skua,a.csv"])
    write_sent("a", ["Flour,1,10 kg,forever", "Milk,2,12 kg,2027-03-08"])
    expect run_command("in out") == refusal(2, [
      "sent/a.csv:3: can't convert \"Milk\" from kg to l without a density in the catalog",
      "nothing was written",
    ])
  })
}

test "each sent boat has to name a file of its own in sent/" with scenarios {
  with_machine(() => {
    (name, message) = each(
      ("a.csv", "sent/a.csv is also the order of the boat at boats.csv:2"),
      ("link.csv", "sent/link.csv is also the order of the boat at boats.csv:2"),
      ("b.csv", "can't read in/sent/b.csv: no such file or folder"),
      (
        "../menu.csv",
        "sent should be the name of a file in sent/, with no slash, but is \"../menu.csv\"",
      ),
    )

    write_lunches([(6, 200, "Bread")], ["2027-03-01,Skua,a.csv", "2027-03-05,Tern,{name}"])
    write_sent("a", ["Flour,1,10 kg,forever"])
    main_host().edit_disk(disk => {
      with Fs, Disk, FileInfo, FileControl = edit disk {
        file_details.make_symlink("a.csv", "in/sent/link.csv")
      }
    })

    expect run_command("in out") == refusal(2, ["boats.csv:3: {message}", "nothing was written"])
  })
}
