import time { Date }
import ./catalog { Catalog }
import ./plan
import ./problems { Problem }
import ./schedule { Dish }
import ./tables { Source }
import ./units { Measure }

// The tests take place in March 2027.
pub fn day(number: Int) -> Date {
  Date.of(2027, 3, 1)?.plus_days(number - 1) else panic("the test's day is near March 2027")
}

pub fn measure(text: Str) -> Measure {
  Measure.parse(text) else panic("the test's measure is valid")
}

// These are ASCII's, those of a Windows file as it's read, Latin-1's, Unicode's punctuation, and
// some arrows, shapes and dingbats.
pub fn marks() -> List<Char> {
  List.filled_by(0x3002, code => Char.of(u32(code)) else ' ').filter(char => {
    char is '!'..='/' | ':'..='@' | '['..='`' | '{'..='~' | '\u{82}' | '\u{84}'..='\u{89}'
      | '\u{8b}' | '\u{91}'..='\u{99}' | '\u{9b}' | '¡'..='©' | '«'..='´' | '¶'..='¹' | '»' | '×'
      | '\u{200b}'..='‧' | '™' | '←'..='↓' | '−' | '■'..='●' | '✓'..='✘' | '、'
  })
}

pub fn catalog_of(rows: Str) -> Catalog {
  var mistakes = List<Problem>()
  text = "ingredient,case,keeps,density,pieces,also\n{rows}"
  foods = catalog.read_catalog(Source { name: "catalog", text }, edit mistakes)
  expect mistakes == []
  foods
}

// Writes a recipe from entries such as "1 1/2|c|Flour".
pub fn recipe_text(title: Str, makes: Str, entries: [Str]) -> Text {
  var text = "MMMMM----- Meal-Master\n\nTitle: {title}\nYield: {makes}\n\n"
  for entry in entries {
    (quantity, some(rest)) = entry.cut('|') else panic("an entry has three parts")
    (unit, some(name)) = rest.cut('|') else panic("an entry has three parts")
    text.add("{quantity.pad_start(7)} {unit.pad_end(2)} {name}\n")
  }

  text + "MMMMM\n"
}

// Adds a paragraph to the end of a recipe's text, and a plain one after it.
pub fn with_directions(recipe_file: Str, directions: Str) -> Text {
  "{recipe_file.trim_suffix("MMMMM\n")}\n{directions}\n\n  Mix and bake.\n\nMMMMM\n"
}

pub fn menu_of(rows: Str) -> List<Dish> {
  var mistakes = List<Problem>()
  text = "date,meal,recipe,per_head\n{rows}"
  menu = schedule.read_menu(Source { name: "menu", text }, edit mistakes)
  expect mistakes == []
  menu
}

// Each argument but the recipes is a table's rows, with no header.
pub fn sources_of(
  recipe_file: Str,
  foods: Str,
  menu: Str,
  crew: Str,
  stores: Str,
  boats: Str,
) -> plan.Sources {
  plan.Sources {
    recipes: [Source { name: "recipes", text: recipe_file }],
    catalog: Source { name: "catalog", text: "ingredient,case,keeps,density\n{foods}" },
    menu: Source { name: "menu", text: "date,meal,recipe\n{menu}" },
    crew: Source { name: "crew", text: "date,heads\n{crew}" },
    stores: Source { name: "stores", text: "ingredient,amount,use_by\n{stores}" },
    boats: Source { name: "boats", text: "date,boat\n{boats}" },
  }
}
