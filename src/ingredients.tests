import ./helpers { measure }

fn read_lines(texts: [Str]) -> (List<Ingredient>, List<Problem>) {
  var lines = List<Line>(), reader = Reader(), mistakes = List<Problem>()
  for at, text in texts {
    lines.push(Line { place: Place { file: "a", line: at + 1 }, text })
  }

  reader.read_section("", [lines[..]], edit mistakes)
  (reader.found, mistakes)
}

fn entries(texts: [Str]) -> List<(Quantity, Text)> {
  (found, mistakes) = read_lines(texts)
  expect mistakes == []
  found.map(entry => (entry.quantity, entry.text))
}

test "reads each kind of quantity" {
  expect entries(["  1 1/2 lb Onions"]) == [(:measured(measure("1.5 lb")), "Onions")]
  expect entries(["0.25    T  Crème"]) == [(:measured(measure("1/4 tb")), "Crème")]
  expect entries(["2\tc  Milk"]) == [(:measured(measure("2 c")), "Milk")]
  expect entries(["      3    Eggs"]) == [(:bare(fraction.of(3)), "Eggs")]
  expect entries(["      2 x  Rolls"]) == [(:per_serving(fraction.of(2)), "Rolls")]
  expect entries([each("           Salt", "        pn Salt", "      0    Salt")])
    == [(:unmeasured, "Salt")]
}

test "a dash continues the ingredient before it" {
  expect entries(["      1 c  Strong white", "           -flour;", "           - sifted"])
    == [(:measured(measure("1 c")), "Strong white flour; sifted")]
  expect read_lines(["           -flour"]).1.map(problem => problem.text())
    == ["a:1: this continued line has no ingredient before it"]
}

test "the second list follows the first, and may continue it" {
  found = entries([
    "      1 c  Crème fraîche                            -chopped",
    "      2    Onions;                             1 ts Salt",
    "                                                    Pepper",
  ])

  expect found.map(entry => entry.1) == ["Crème fraîche", "Onions; chopped", "Salt", "Pepper"]
}

test "a long text isn't taken for a second list, and doesn't hide one" {
  expect entries(["      1 kg Beef; trimmed and cut across 2 inch strips"])
    == [(:measured(measure("1 kg")), "Beef; trimmed and cut across 2 inch strips")]
  expect entries(["      1 kg Beef; trimmed and cut up fine       1 ts Salt"]).size == 2
  expect entries(["      1 kg Beef; trimmed and cut up fine            Salt"]).size == 2
}

test "a line that doesn't fit the columns is reported" {
  (_, mistakes) = read_lines([
    each(
      "1 c Flour",
      "       1 c  Flour",
      "    1-2 c  Flour",
      "      1 zz Flour",
      "      1 c",
      "    1/0 c  Flour",
      "      1 c  Flour                               1 zz Salt",
    ),
  ])

  expect mistakes.map(problem => problem.place.line) == [1]
}

test "a text that runs into an entry of the second list is reported" {
  (_, mistakes) = read_lines([
    each(
      "      1 c  Butter; soft and cut into bits      1 c  Sugar",
      "      1 c  Butter; soft and cut into tiny bits 1 ts salt",
      "           -and then cut into very small dice1/2 ts salt",
    ),
  ])

  expect mistakes.size == 1 and mistakes[0].message.contains("runs into the second list")
}
