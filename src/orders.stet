// Writes each boat's order, and the summary of them all.
import big { Nat }
import csv
import printf
import unicode
import ./amounts
import ./catalog { name_key }
import ./plan { Order, Plan }
import ./schedule { Boat }
import ./units { Measure }

// Without this, Excel garbles accented letters.
const byte_order_mark = "\u{feff}"

// `use_by` tells the supplier how long the plan counts on the food to keep.
pub fn order_form(plan: Plan, order: Order) -> Text {
  var form = csv.Writer.for_people(',')
  form.write_row(["date", "boat", "ingredient", "cases", "case", "use_by"])
  for line in order.lines {
    form.write_row([
      "{order.boat.date}",
      order.boat.name,
      plan.foods.items[line.item].name,
      "{line.cases}",
      amounts.in_full(Measure { amount: line.case.amount, unit: line.case.unit }),
      if line.use_by is some(date) { "{date}" } else { "forever" },
    ])
  }

  "{byte_order_mark}{form.take_text()}"
}

pub fn summary(plan: Plan) -> Text {
  var text = "Planned {plan.services.size.with_noun("meal", "meals")}.\n"
  if plan.late > 0 {
    text.add("Allows for boats up to {plan.late.with_noun("day", "days")} late.\n")
  }

  boats = plan.orders.map(order_row) + plan.sent_boats.map(boat => sent_row(plan, boat))
  if not boats.is_empty() {
    rows: List<List<Text>> = [["Date", "Boat", "Foods", "Cases"]]
    by_date = boats.sorted_by(row => row[0][..])
    text.add("\n" + unicode.format_table(rows + by_date, [:left, :left, :right, :right]))
  }

  unopened = plan.sent_boats.map(boat => unopened_lines(plan, boat)).join("")
  if not unopened.is_empty() { text.add("\nSent, but never opened:\n{unopened}") }

  unmeasured = unmeasured_rows(plan)
  if not unmeasured.is_empty() {
    text.add("\nThese have no quantity, so nothing was ordered for them. Check them by hand.\n")
    text.add(unicode.format_table(unmeasured, []))
  }

  text
}

fn order_row(order: Order) -> List<Text> {
  var cases = Nat.zero()
  for line in order.lines { cases = cases.add(line.cases) }
  ["{order.boat.date}", order.boat.name, "{order.lines.size}", "{cases}"]
}

fn sent_row(plan: Plan, boat: Boat) -> List<Text> {
  var cases = Nat.zero(), foods = Set<catalog.ItemId>()
  for row in plan.cargo {
    if row.stock.arrives != boat.date or row.cases.is_zero() { continue }
    cases = cases.add(row.cases)
    foods.add(row.stock.item)
  }

  ["{boat.date}", "{boat.name} (sent)", "{foods.size}", "{cases}"]
}

fn unopened_lines(plan: Plan, boat: Boat) -> Text {
  var lines = ""
  for at, row in plan.cargo {
    if row.stock.arrives != boat.date or plan.unopened[at].is_zero() { continue }
    food =
      "{plan.unopened[at]} x {amounts.in_full(row.case)} {plan.foods.items[row.stock.item].name}"
    expiry = if row.stock.use_by is some(date) { ", use by {date}" } else { "" }
    lines.add(printf.replace_control_chars("{boat.date} {boat.name}: {food}{expiry}") + "\n")
  }

  lines
}

// Returns each ingredient that has no quantity, with the recipes that it's in.
fn unmeasured_rows(plan: Plan) -> List<List<Text>> {
  var found = List<(Text, Text)>()
  for formula in plan.book.formulas {
    for part in formula.parts {
      if part.measure is none { found.push((part.ingredient.text, formula.recipe.title)) }
    }
  }

  found.group_by(((text, _)) => name_key(text)).map((_, mentions) => {
    row: List<Text> = [
      mentions[0].0,
      "in {Set.of(mentions.map(((_, title)) => title)).keys().join(", ")}",
    ]
    row
  })
}
