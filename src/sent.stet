// Reads the orders that are already sent, whose boats bring just what their files list.
import big { Nat }
import csv
import time { Date }
import ./catalog { Catalog }
import ./fraction { Fraction, Positive }
import ./problems { Place, Problem }
import ./schedule { Boat, Stock }
import ./tables { Row, Source }
import ./units { Measure }

// One row of a sent order. `case` is as the row gives it, and `per_case` is that in the unit of the
// catalog's case.
pub type Cargo {
  pub readonly cases: Nat,
  pub readonly case: Measure,
  pub readonly per_case: Positive,
  pub readonly stock: Stock,
}
  // It comes by boat, and is exactly its cases.
  claim @stock.arrives is not none
  claim @stock.amount.equals(@cases.value() * @per_case.top(), @per_case.bottom())

// Returns how many whole cases are in what's left of this row.
pub fn Cargo.cases_in(self, left: Fraction) -> Nat {
  claim result.value() == left.top() * @per_case.bottom() / (left.bottom() * @per_case.top())

  division = left.numerator.mul(@per_case.denominator)
      .div_rem(left.denominator.mul(@per_case.numerator))
    else panic("a case isn't empty")
  division.quotient
}

// A file that a boat names. `id` is its device and inode, which are the same under any name.
pub type File = found(source: Source, id: (Int, Int)) | unreadable(reason: Text)

// Says whether each row arrives on the date of one of these boats that's sent.
pub spec fn come_with(cargo: [Cargo], boats: [Boat]) -> Bool {
  every row in cargo {
    any boat in boats { boat.sent is not none and row.stock.arrives == boat.date }
  }
}

// Returns the rows of the sent boats, in the boats' order. `files` has each one that they name.
pub fn read_cargo(
  boats: [Boat],
  files: Map<Text, File>,
  foods: Catalog,
  edit mistakes: List<Problem>,
) -> List<Cargo> {
  claim come_with(result, boats)

  var cargo = List<Cargo>(), named_at = Map<(Int, Int), Place>()
  for boat in boats {
    named = boat.sent else continue
    match files[named.name] {
      :unreadable(reason) => mistakes.push(named.place.problem("can't read {reason}"))
      :found(source, id) => if named_at.get(id) is some(other) {
        mistakes.push(
          named.place.problem("{source.name} is also the order of the boat at {other.text()}")
        )
      } else {
        named_at[id] = named.place
        cargo.append(read_order(source, boat.date, foods, edit mistakes))
      }
    }
  }

  cargo
}

fn read_order(
  source: Source,
  boat: Date,
  foods: Catalog,
  edit mistakes: List<Problem>,
) -> List<Cargo> {
  claim every row in result { row.stock.arrives == boat }

  var rows = List<Cargo>()
  columns: [Str; 6] = ["date", "boat", "ingredient", "cases", "case", "use_by"]
  tables.each_row_or_fail(source, columns, [], edit mistakes, row => {
    rows.push(read_row(row, boat, foods))
  }) catch header {
    // The cook asked for every mistake in a sent order to give its line, even one in the columns.
    mistakes.append(header.mistakes_at(Place { file: source.name, line: header.line }))
  }

  rows
}

fn read_row(row: Row, boat: Date, foods: Catalog) -> Cargo {
  // The cargo comes with its boat, and each case is just as much as the row says.
  claim if succeeds {
    result.stock.arrives == boat
      and foods.items.get(Int(result.stock.item)) is some(item)
      and item.sourcing is :bought(usual)
      and item.conversions.is_same_amount(result.case, result.per_case, usual.unit)
  }

  // An order marks a name that a spreadsheet would take for a formula.
  name = csv.unescape_formula(row.name("ingredient"))
  food = foods.bought_food(row, name, why_not: "no boat carries it")
  cases = Nat.parse_decimal(row.cell("cases")) else fail row.invalid("cases", "a whole number")
  case = row.measure("case")
  per_case =
    Positive.of(food.in_case_unit(case, row.place)) else fail row.invalid("case", "more than zero")
  amount = fraction.whole(cases).times(per_case)
  stock = Stock { item: food.id, amount, arrives: boat, use_by: schedule.read_use_by(row) }
  Cargo { cases, case, per_case, stock }
}
