// Reads the cook's folder.
import io
import ./plan { Sources }
import ./tables { Source }

pub fn read(folder: Path) -> Sources {
  var recipes = List<Source>()
  for name in io.list_names("{folder}/recipes") {
    if name.starts_with(".") { continue }
    recipes.push(Source { name: "recipes/{name}", text: read_text("{folder}/recipes/{name}") })
  }

  Sources {
    recipes,
    catalog: read_table(folder, "catalog.csv"),
    menu: read_table(folder, "menu.csv"),
    crew: read_table(folder, "crew.csv"),
    stores: read_table(folder, "stores.csv"),
    boats: read_table(folder, "boats.csv"),
  }
}

fn read_table(folder: Path, name: Str) -> Source {
  Source { name, text: read_text("{folder}/{name}") }
}

// Old files have one byte for each character. Reading those as Latin-1 keeps the columns in line.
fn read_text(path: Path) -> Text {
  bytes = io.read(path)
  if bytes.utf8() is some(text) { text.trim_prefix("\u{feff}") } else { Text.from_latin1(bytes) }
}
