// Writes a day's kitchen sheet: for each meal, what to take out and the recipes at full size.
import printf
import unicode
import ./amounts
import ./cookbook { Formula, Part }
import ./fraction { Fraction }
import ./meals { Preparation }
import ./plan { Plan, Pull, Service }
import ./units { Measure }

const weekdays: List<Text> = [
  "Monday", "Tuesday", "Wednesday", "Thursday", "Friday", "Saturday", "Sunday",
]

// `services` are the meals of one day.
pub fn kitchen_sheet(plan: Plan, services: [Service]) -> Text {
  require not services.is_empty()

  first = services[0].meal
  var sheet =
    "Kitchen sheet for {weekdays[first.date.weekday() - 1]} {first.date}, {first.heads} on board\n"
  for service in services {
    name = printf.replace_control_chars(service.meal.name)
    sheet.add("\n\n{name}\n{"=".repeat(name.char_count())}\n")
    if service.meal.preparations.is_empty() { sheet.add("\nNothing to cook.\n") }
    if not service.pulls.is_empty() {
      sheet.add("\nTake out\n")
      sheet.add(amount_table(service.pulls.map(pull => pull_row(plan, pull))))
    }

    for preparation in service.meal.preparations {
      sheet.add(scaled_recipe(plan.book.formulas[preparation.formula], preparation))
    }
  }

  sheet
}

// Lines up rows that start with an amount.
fn amount_table(rows: [List<Text>]) -> Text {
  unicode.format_table(rows, [:right]).lines().map(line => "  {line}\n").join("")
}

fn pull_row(plan: Plan, pull: Pull) -> List<Text> {
  origin = if pull.arrives is some(date) { "boat of {date}" } else { "stores" }
  expiry = if pull.use_by is some(date) { ", use by {date}" } else { "" }
  [amounts.tidy(pull.measure), plan.foods.items[pull.item].name, "from {origin}{expiry}"]
}

fn scaled(measure: Measure, batches: Fraction) -> Text {
  amounts.tidy(Measure { ..measure, amount: measure.amount.times(batches) })
}

fn scaled_recipe(formula: Formula, preparation: Preparation) -> Text {
  purpose = if preparation.served.is_zero() {
    ", for the recipes below"
  } else if preparation.served != preparation.batches {
    ", serve {scaled(formula.makes, preparation.served)} and keep the rest for the recipes below"
  } else {
    ""
  }

  title = printf.replace_control_chars(formula.recipe.title)
  size =
    "{scaled(formula.makes, preparation.batches)} (recipe x {amounts.number(preparation.batches)})"
  var text = "\n{title}: make {size}{purpose}\n", rows = List<List<Text>>(), section = ""
  for part in formula.parts {
    if part.ingredient.section != section {
      section = part.ingredient.section
      rows.push(if section.is_empty() { [] } else { ["", "-- {section} --"] })
    }

    rows.push(part_row(part, preparation.batches))
  }

  text.add(amount_table(rows))
  if not formula.recipe.directions.is_empty() {
    text.add("\n  Directions, as written for {amounts.as_given(formula.makes)}:\n")
  }

  for line in formula.recipe.directions {
    shown = printf.replace_control_chars(line.replace("\t", " "))
    text.add(if shown.is_empty() { "\n" } else { "  {shown}\n" })
  }

  text
}

fn part_row(part: Part, batches: Fraction) -> List<Text> {
  amount = if part.measure is some(measure) { scaled(measure, batches) } else { "as needed" }
  [amount, part.ingredient.text + if part.usage is :nested(_, _) { " (made above)" } else { "" }]
}
