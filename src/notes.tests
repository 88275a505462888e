import ./cookbook { link_texts, need_of, sauce }
import ./helpers { catalog_of, marks, recipe_text }
import ./names { Spelling }

test "a note can't hide another ingredient" {
  entry = each(
    "1|c|Rice; washed      1 g  Pepper",
    "1|c|Rice; washed  .5 g pepper",
    "1|c|Rice; washed  ½ g pepper",
    "1|c|Rice; washed\u{a0}\u{a0}1 g pepper",
    "1|c|Rice; washed 1 g  pepper",
    "1|c|Rice; washed 1 kg Pepper",
    "1|c|Rice; washed 2    Eggs",
    "1|c|Rice (washed)         Salt",
    "1||Sauce, hot      1 g  Pepper",
    "||Salt      1 g  Pepper",
    "||1 g  Pepper",
  )

  expect need_of(entry, sauce("1 l")).contains("seems to hold another ingredient")
}

test "a note may have numbers, and a name may have gaps" {
  note = each("; plus 2 tb for the tin", " (1 lb bag)", ";  washed.  Drain it", ", 2 large Scoops")
  expect need_of("2|c|Rice{note}") == "2/5 of Rice"
  expect need_of("1||Pepper,      green") == "1/5 of Pepper, green"
}

test "a note may measure what's on tap, but not what's bought or made" {
  expect need_of("2|c|Rice; soaked in 1 l water") == "2/5 of Rice"
  expect need_of("2|c|Rice; soaked in 1 l {each("stock", "sauce")}", sauce("1 l"))
    .contains("seems to hold another ingredient")
}

test "a very long note doesn't take long" {
  expect need_of("2|c|Rice{"; in 2 cm heaps".repeat(2000)}") == "2/5 of Rice"
}

type Word = brown | long | wild
type Words = List<Word> where 1 <= it.size <= 3
type Kind = bought | on_tap | titled | made
type Known = as_itself(Kind) | as_other_name(Kind) | as_rice

// Each key of `varieties` makes a known name with "rice", which comes last unless `is_rice_first`.
data Pantry { rice: Kind, varieties: Map<Words, Known>, is_rice_first: Bool, is_hyphenated: Bool }

fn phrase(words: [Word], gap: Str = " ") -> Text { words.map(word => word.name).join(gap) }

fn Pantry.name(self, variety: Words) -> Text {
  words = phrase(variety, if @is_hyphenated { "-" } else { " " })
  if @is_rice_first { "RiCe {words}" } else { "{words} RiCe" }
}

// Returns how the catalog or a title spells what that name means.
fn Pantry.owner(self, variety: Words) -> Text? {
  match try @varieties.get(variety) {
    :as_itself(_) => @name(variety)
    :as_other_name(_) => "Grain {phrase(variety, "-")}"
    :as_rice => "Rice"
  }
}

// Links a dish with these entries, and returns the names of what it needs, and the mistakes.
fn Pantry.link(self, entries: [Str]) -> (List<Text>, List<Text>) {
  var listed: List<(Kind, Text, Text)> = [(@rice, "Rice", "")]
  for variety, known in @varieties {
    (owner, name) = (@owner(variety) else panic("it's known"), @name(variety))
    match known {
      :as_itself(kind) => listed.push((kind, owner, ""))
      :as_other_name(kind) => listed.push((kind, owner, name))
      :as_rice => listed[0].2.add("{name};")
    }
  }

  var rows = "", text = recipe_text("Dish", "4", entries)
  for (kind, name, also) in listed {
    if kind is :titled | :made { text.add(recipe_text(name, "1 kg", ["||Salt"])) }
    match kind {
      :bought => rows.add("{name},1 kg,9,,,{also}\n")
      :on_tap => rows.add("{name},tap,,,,{also}\n")
      :titled if also.is_empty() => {}
      else => rows.add("{name},made,,,,{also}\n")
    }
  }

  foods = catalog_of(rows)
  (book, mistakes) = link_texts([text], rows)
  needs: List<Text> = book.formulas[0].parts.filter_map(part => match part.usage {
    :bought(id, _) => some(foods.items[id].name)
    :nested(id, _) => some(book.formulas[id].recipe.title)
    :nothing => none
  })

  (needs, mistakes)
}

test "a line is reported just when its note may make it something else" (
  pantry: Pantry,
  note: Words,
  used: Spelling,
) {
  gap = each(" ", "  ", ", ", "\n||-", "-", "-\n||-", "\u{97}")
  (open, close) = each(("", ""), ("", "."), ("-- ", "—sifted"), ("\"", "\""))
  line = "1|kg|{used.of("Rice", "{open}{phrase(note, gap)}{close}")}"
  (needs, mistakes) = pantry.link(line.lines())
  rivals = List
    .filled_by(note.size, last => pantry.owner(copy note[..=last]))
    .filter_map(owner => owner)
    .filter(owner => owner != "Rice")
  if rivals.last() is some(rival) {
    expect mistakes.size == 1 and mistakes[0].starts_with("r:6: ")
    expect mistakes[0].contains("\"Rice\" or \"{rival}\"")
  } else {
    expect mistakes == []
    expect needs == if pantry.rice is :on_tap { [] } else { ["Rice"] }
  }
}

fn pilaf_called(title: Str) -> List<Text> { [recipe_text(title, "1 kg", ["1|c|Rice"])] }

test "any mark divides words, in a line and in a known name" {
  mark = each(marks())
  for (line, title) in [
    ("Rice, {mark}very{mark}wild{mark}cut", "Rice very wild"),
    ("Rice, {mark}very{mark}wild{mark}cut", "Very wild rice"),
    ("Rice, very wild cut", "Rice very{mark}wild"),
    ("Rice, very wild cut", "Very{mark}wild rice"),
  ] {
    expect need_of("2|c|{line}", pilaf_called(title)).contains("could be \"Rice\" or \"{title}\"")
  }
}

test "letters and digits make words, however they're encoded" {
  (written, listed) = each(
    ("é", "É"),
    ("e\u{301}", "é"),
    ("\u{9c}", "Œ"),
    ("š", "\u{8a}"),
    ("я", "Я"),
    ("2", "2"),
    ("½", "½"),
  )

  line = "2|c|Rice, wild{written}"
  (before, after) = each(("Rice ", ""), ("", " rice"))
  expect need_of(line, pilaf_called("{before}wild{listed}{after}")).contains("could be \"Rice\" or")
  expect need_of(line, pilaf_called("{before}wild{after}")) == "2/5 of Rice"
}

test "only whole opening words spell a name, on a line with a quantity that the menu needs" {
  (word, title) = each(("pilaf", "Rice pilaf"), ("wild", "Wild rice"))
  pilaf = pilaf_called(title)
  expect need_of("2|{each("", "x", "c")}|Rice, {word}", pilaf).contains("\"Rice\" or \"{title}\"")
  expect need_of("{each("", "0")}||Rice, {word}", pilaf) == "nothing"

  // Nothing on the menu needs this sauce.
  unused = recipe_text("Sauce", "1 l", ["1|c|Rice, {word}"])
  for note in ["", ", for {word}", ", not {word}", ", {word}ly stirred"] {
    expect need_of("2|c|Rice{note}", pilaf) == "2/5 of Rice"
    expect need_of("2|c|Rice{note}", pilaf + [unused]) == "2/5 of Rice"
  }
}

test "a title with the same words as the name that's matched isn't another name" {
  expect need_of("1||Pepper (green), cut", pilaf_called("Pepper green")) == "1/5 of Pepper, green"
}

test "a name with marks or signs in it can be turned round too" {
  (entry, other) = each(
    ("Milk, 2%", "2% milk"),
    ("Milk (\"A\" grade)", "\"A\" grade milk"),
    ("Milk; sugar-free, cold", "Sugar-free milk"),
    ("Milk, raw, whole", "Raw, whole milk"),
    ("Milk, ½ & ½", "½ & ½ milk"),
    ("Milk (dried), ÉCRÉMÉ", "Écrémé milk, dried"),
  )

  foods = "Milk,1 l,9,,,\"Milk, dried\"\n\"{other.replace("\"", "\"\"")}\",1 l,9,,,"
  (_, mistakes) = link_texts([recipe_text("Dish", "4", ["1|l|{entry}"])], foods)
  expect mistakes.size == 1 and mistakes[0].contains("\"Milk\" or \"{other}\"")
}
