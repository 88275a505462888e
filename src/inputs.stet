// Reads the cook's folder.
import io
import ./plan { Sources }
import ./problems { Problem }
import ./schedule
import ./sent
import ./tables { Source }

pub fn read(folder: Path) -> Sources {
  var recipes = List<Source>()
  for name in io.list_names("{folder}/recipes") {
    if name.starts_with(".") { continue }
    recipes.push(Source { name: "recipes/{name}", text: read_text("{folder}/recipes/{name}") })
  }

  var sources = Sources {
    recipes,
    catalog: read_table(folder, "catalog.csv"),
    menu: read_table(folder, "menu.csv"),
    crew: read_table(folder, "crew.csv"),
    stores: read_table(folder, "stores.csv"),
    boats: read_table(folder, "boats.csv"),
  }

  // Only the files that boats name are read. Making the plan reports the mistakes in boats.csv.
  var mistakes = List<Problem>()
  for boat in schedule.read_boats(sources.boats, edit mistakes) {
    if boat.sent is some(file) { sources.sent[file.name] = read_sent_file(folder, file.name) }
  }

  sources
}

// Says whether a path leads to where the sent orders are read from. Neither has to exist.
pub fn is_sent_folder(path: Path, folder: Path) -> Bool {
  sent_folder: Path = "{folder}/sent"
  if not io.is_within(path, folder) { return false }

  // No order is read through a link that leaves the cook's folder, or goes round in a circle.
  {
    io.is_within(path, sent_folder) and io.is_within(sent_folder, path)
  } catch io.Error { reason: :denied | :invalid, .. } {
    false
  }
}

fn read_sent_file(folder: Path, name: Str) -> sent.File {
  path: Path = "{folder}/sent/{name}"
  {
    source = Source { name: "sent/{name}", text: read_text(path) }
    stat = io.stat(path) else fail io.error(path, :missing)
    sent.File.found(source, (stat.device, stat.inode))
  } catch e {
    :unreadable(e.unquoted())
  }
}

fn read_table(folder: Path, name: Str) -> Source {
  Source { name, text: read_text("{folder}/{name}") }
}

// Old files have one byte for each character. Reading those as Latin-1 keeps the columns in line.
fn read_text(path: Path) -> Text {
  bytes = io.read(path)
  if bytes.utf8() is some(text) { text.trim_prefix("\u{feff}") } else { Text.from_latin1(bytes) }
}
