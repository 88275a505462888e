// Finds known names by their words alone, whatever marks divide them. That's too loose to order by,
// but shows when a line may mean something other than the name that it was matched to.
import ./wording { bare_words }

pub type Spellings {
  // For the words of each known name, what they may mean, as the catalog or a title lists it.
  owners: Map<Text, List<Text>> = Map(),
  most_words: Size = 0,
}

pub fn Spellings.new() -> Spellings { Spellings {} }

pub fn Spellings.add(edit self, name: Str, owner: Str) {
  words = bare_words(name)
  @most_words = max(@most_words, words.size)
  @owners.get_or_insert(words.join(" "), []).push(owner)
}

// Returns what else, other than `own`, a name spells with its note's opening words before it or
// after it. The longest such name wins.
pub fn Spellings.other_than(self, own: Str, name: Str, note: Str) -> Text? {
  (name_words, note_words) = (bare_words(name), bare_words(note))
  plain_name = name_words.join(" ")
  for count in reverse 1..=min(note_words.size, @most_words - name_words.size) {
    opening = note_words[..count].join(" ")
    for words in ["{opening} {plain_name}", "{plain_name} {opening}"] {
      owners = @owners.get(words.trim()) else continue  // A name may have no words.
      if owners.first_where(owner => owner != own) is some(other) { return other }
    }
  }

  none
}
