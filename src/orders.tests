import ./helpers { recipe_text, sources_of }

fn sample() -> Plan {
  plan.make(
    sources_of(
      recipe_text("Soup", "4", ["1|l|Milk", "1|kg|Peas, split", "||Salt", "||salt"]),
      "Milk,12 l,3,\n\"Peas, split\",2.5 kg,forever,",
      "2027-03-02,Lunch,Soup",
      "2027-03-02,50",
      "",
      "2027-03-01,=Skua\n2027-03-05,Tern",
    ),
    late: 0,
  )
}

test "an order lists whole cases, and a spreadsheet won't run its cells" {
  made = sample()
  expect csv.rows(order_form(made, made.orders[0]), ',').map(row => row.join("|")) == [
    "date|boat|ingredient|cases|case|use_by",
    "2027-03-01|'=Skua|Milk|2|12 l|2027-03-04",
    "2027-03-01|'=Skua|Peas, split|5|2.5 kg|forever",
  ]
  expect order_form(made, made.orders[1]) == "\u{feff}date,boat,ingredient,cases,case,use_by\r\n"
}

test "an order gives a case's size exactly" {
  size = each("0.45359 kg", "2 1/3 l", "1.03125 lb")
  made = plan.make(
    sources_of(
      recipe_text("Soup", "4", ["1|l|Milk"]),
      "Milk,{size},3,1 g/ml",
      "2027-03-02,Lunch,Soup",
      "2027-03-02,50",
      "",
      "2027-03-01,Skua",
    ),
    late: 0,
  )

  expect csv.rows(order_form(made, made.orders[0]), ',')[1][4] == size
}

test "the summary has each boat, and what couldn't be ordered for want of a quantity" {
  expect summary(sample()) == """
    Planned 1 meal.

    Date        Boat   Foods  Cases
    2027-03-01  =Skua      2      7
    2027-03-05  Tern       0      0

    These have no quantity, so nothing was ordered for them. Check them by hand.
    Salt  in Soup

    """
}

test "the summary lists what has no quantity in nested recipes too" {
  made = plan.make(
    sources_of(
      recipe_text("Soup", "4", ["1||Stock", "||Salt"])
        + recipe_text("Stock", "1 l", ["||Salt", "0||Bay leaf"]),
      "",
      "2027-03-02,Lunch,Soup",
      "2027-03-02,50",
      "",
      "",
    ),
    late: 0,
  )

  expect summary(made).ends_with("Salt      in Soup, Stock\nBay leaf  in Stock\n")
}
