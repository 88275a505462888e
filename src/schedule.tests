import ./helpers { catalog_of, day, measure }

fn source(text: Str) -> Source { Source { name: "s", text } }

fn texts(mistakes: [Problem]) -> List<Text> { mistakes.map(problem => problem.text()) }

test "reads one head count for each day" {
  var mistakes = List<Problem>()
  crew = read_crew(
    source("date,heads\n2027-03-02,0\n2027-03-01,85\n2027-03-01,86\n2027-03-03,-1\n2027-02-30,1"),
    edit mistakes,
  )

  expect crew.size == 2 and crew[day(1)] == 85 and crew[day(2)] == 0
  expect texts(mistakes) == [
    "s:4: 2027-03-01 already has a head count",
    "s:5: heads should be a whole number, but is \"-1\"",
    "s:6: date should be a date such as 2027-03-01, but is \"2027-02-30\"",
  ]
}

test "a dish is one serving a head unless the menu says otherwise" {
  var mistakes = List<Problem>()
  rows = ["", "1/2", "250 ml", "lots"].map(cell => "2027-03-01,Lunch,Soup,{cell}\n").join("")
  menu = read_menu(source("date,meal,recipe,per_head\n{rows}"), edit mistakes)
  expect menu.map(dish => dish.per_head) == ["1 serving", "1/2 serving", "250 ml"].map(measure)
  expect mistakes.map(problem => problem.place.line) == [5]
}

test "boats are sorted, with one on a date" {
  var mistakes = List<Problem>()
  boats = read_boats(source("date,boat\n2027-03-09,B\n2027-03-02,A\n2027-03-09,C"), edit mistakes)
  expect boats == [Boat { date: day(2), name: "A" }, Boat { date: day(9), name: "B" }]
  expect mistakes.map(problem => problem.place.line) == [4]
}

test "stores are converted to the unit of their case" {
  var mistakes = List<Problem>()
  stores = read_stores(
    source(
      "ingredient,amount,use_by\nrice,500 g,2027-03-05\nRice,2 kg,forever\n"
        + "Rice,1 kg,\nRice,1 l,forever\nRyce,1 kg,forever\nWater,1 l,forever"
    ),
    catalog_of("Rice,10 kg,100,,,\nWater,tap,,,,"),
    edit mistakes,
  )

  expect stores.map(stock => (stock.amount, stock.use_by))
    == [(fraction.of(1, 2), day(5)), (fraction.of(2), none)]
  expect texts(mistakes) == [
    "s:4: use_by should be a date such as 2027-03-01, or \"forever\", but is \"\"",
    "s:5: can't convert \"Rice\" from l to kg without a density in the catalog",
    "s:6: \"Ryce\" isn't in the catalog",
    "s:7: \"Water\" has no case in the catalog, so it isn't kept in stores",
  ]
}
