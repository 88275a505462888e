// Says what a name means: a food in the catalog, or a recipe.
import ./catalog { Catalog, ItemId, name_key, name_marks }
import ./recipes { Recipe }
import ./spellings { Spellings }
import ./units { Conversions }
import ./wording

// A food is bought or on tap. What the catalog lists as made is a recipe.
pub type Meaning = food(ItemId) | recipe(title: Text)

// What a name belongs to: a row of the catalog, or else the first recipe with that title.
type Owner = item(ItemId) | title(Text)

pub type Names {
  pub readonly foods: read Catalog,

  // These are by `name_key`, and no key has more bytes than `longest_key`.
  owners: Map<Text, Owner> = Map(),
  longest_key: Size = 0,
  spellings: Spellings = Spellings(),

  // These are by `recipe_key`.
  namesakes: Map<Text, List<read Recipe>> = Map(),
}

pub fn Names.new(foods: Catalog, all: [Recipe]) -> Names {
  claim identical(result.foods, foods)

  // The catalog comes first, so its names are its own even if a recipe has the same title.
  var names = Names { foods }
  for at, item in foods.items {
    for name in item.names { names.add(name, :item(ItemId.at(foods.items, at))) }
  }

  for recipe in all {
    names.add(recipe.title, :title(recipe.title))
    key = names.recipe_key(recipe.title)
    names.namesakes.get_or_insert(key, []).push(recipe)
  }

  names
}

// Does nothing if the name already has an owner.
fn Names.add(edit self, name: Str, take owner: Owner) {
  key = name_key(name)
  if @owners.has(key) { return }
  @longest_key = max(@longest_key, key.size)
  @spellings.add(key, @listed_name(owner))
  @owners[key] = owner
}

fn Names.owner_of(self, name: Str) -> read Owner? { @owners.get(name_key(name)) }

// Returns the name that messages give, which is the same for all of an owner's names.
fn Names.listed_name(self, owner: Owner) -> Text {
  match owner {
    :item(id) => @foods.items[id].name
    :title(title) => title
  }
}

// Returns the catalog's row for a recipe. A row for raw rice isn't one for a recipe called Rice.
fn Names.made_item(self, title: Str) -> ItemId? {
  if @owner_of(title) is some(:item(id)) and @foods.items[id].sourcing is :made { id } else { none }
}

// All the names that the catalog gives to what's made have one key.
pub fn Names.recipe_key(self, title: Str) -> Text {
  if @made_item(title) is some(id) { name_key(@foods.items[id].name) } else { name_key(title) }
}

// Returns each recipe whose title has this `recipe_key`, in the order that they were read.
pub fn Names.recipes_with(self, key: Str) -> [read Recipe] { @namesakes.get(key) else [] }

pub fn Names.recipe_conversions(self, title: Str) -> Conversions {
  if @made_item(title) is some(id) { @foods.items[id].conversions } else { Conversions {} }
}

// Returns what an ingredient's text names, and its note. That follows the name after a mark, as in
// "Pepper, black; ground", and is the whole text if the name isn't known.
pub fn Names.meaning_of(self, text: Str) -> (Meaning?, Str) {
  claim if result.0 is some(:food(id)) {
    Int(id) < @foods.items.size and @foods.items[id].sourcing is not :made
  }

  // There's no falling back on a shorter name, or "Pepper, green chopped" would be plain pepper.
  (meaning, rest) = @longest_in(text) else return (none, text)
  if rest.is_empty() or name_marks.has(rest[0]) { (meaning, rest) } else { (none, text) }
}

// Finds the longest known name that the text opens with, and returns the text after it too.
pub fn Names.longest_in(self, text: Str) -> (Meaning, Str)? {
  claim if result is some((:food(id), _)) {
    Int(id) < @foods.items.size and @foods.items[id].sourcing is not :made
  }

  var longest: (Meaning, Str)? = none
  for end in 1..=text.size {
    if not wording.can_end_name(text, end) { continue }
    key = name_key(text[..end])
    if key.size > @longest_key { break }
    owner = @owners.get(key) else continue
    longest = (@meaning(owner, text[..end]), text[end..].trim_start())
  }

  longest
}

// A title that the catalog doesn't list is kept as it's written, for messages about that line.
fn Names.meaning(self, owner: Owner, written: Str) -> Meaning {
  match owner {
    :item(id) if @foods.items[id].sourcing is :made => :recipe(@foods.items[id].name)
    :item(id) => :food(id)
    :title(_) => :recipe(written)
  }
}

// Two listed names that one line could mean.
pub data Rivals { own: Text, other: Text }

// Looks for something else that a known name spells, with its note's opening words before it or
// after it.
pub fn Names.rivals(self, name: Str, note: Str) -> Rivals? {
  own = @listed_name(@owner_of(name) else panic("the name is known"))
  other = try @spellings.other_than(own, name, note)
  Rivals { own, other }
}
