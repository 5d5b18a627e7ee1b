// The ways in which a cook can depart from a recipe.
import ./recipe { Food, Ingredient }
import ./spelling { is_filled_in, looks_blank, loose_key }

pub type Wording = Text where is_filled_in(it, 100), "Say what it was, in up to 100 characters."

pub fn Wording.label(self) -> Text { spelling.tidy(self) }

// The words as they're to be saved. Any that look blank are left as they are, to be refused.
pub fn Wording.tidied(self) -> Wording { Wording.of(spelling.tidy(self)) else self }

pub data Replacement { ingredient: Food, substitute: Wording }

// Without `other`, a cook who added chili would have nothing to tick, and would be counted as
// having followed the recipe.
pub type Change = left_out(Food) | doubled(Food) | replaced(Replacement) | other(Wording)

pub fn replacing(ingredient: Food, substitute: Wording) -> Change {
  :replaced(Replacement { ingredient, substitute })
}

pub fn Change.ingredient(self) -> Food? {
  match self {
    :left_out(name) | :doubled(name) => name
    :replaced(replacement) => replacement.ingredient
    :other(_) => none
  }
}

// Whether the words that its cook had to type have nothing to see. An earlier release saved some.
pub fn Change.looks_blank(self) -> Bool {
  match self {
    :left_out(_) | :doubled(_) => false
    :replaced(swap) => looks_blank(swap.substitute)
    :other(wording) => looks_blank(wording)
  }
}

// ## Putting a change into words, and reading it back

// What a reader is shown. An ingredient's name can have unseen characters that would reorder the
// words, and so can a change that an earlier release saved.
pub fn Change.label(self) -> Text { spelling.tidy(@raw_label()) }

pub fn Change.raw_label(self) -> Text {
  match self {
    :left_out(name) => "Left out the {name}"
    :doubled(name) => "Doubled the {name}"
    :replaced(swap) => "{replacement_opening(swap.ingredient)} {swap.substitute}"
    :other(wording) => wording
  }
}

// All of a replacement's label that comes before its substitute.
pub fn replacement_opening(name: Str) -> Text { "Replaced the {name} with" }

// Tells changes apart in a link or a table. Their labels don't, since a name can have "with" in it.
pub fn Change.id(self) -> Text { "{@ingredient()?.size else 0}:{@raw_label()}" }

// Reads an id back, so that a link still finds its change once that has been respelled.
pub fn Change.from_id(id: Str) -> Change? {
  (digits, some(label)) = id.cut(':') else return none
  size = try digits.parse_digits(10)
  if size == 0 { return :other(try Wording.of(label)) }
  if label.strip_prefix("Left out the ") is some(name) { return :left_out(try Food.of(name)) }
  if label.strip_prefix("Doubled the ") is some(name) { return :doubled(try Food.of(name)) }
  rest = try label.strip_prefix("Replaced the ")
  name = rest.first_bytes(try Size.of(size))
  substitute = try label.strip_prefix("{replacement_opening(name)} ")
  replacing(try Food.of(name), try Wording.of(substitute))
}

pub proof fn id_reads_back(change: Change) { claim Change.from_id(change.id()) == change }

// What these words would mean if they began as a replacement of each of these ingredients does.
pub fn possible_replacements(wording: Str, names: [Food]) -> List<Change> {
  words = spelling.tidy(wording).words().list()
  if not spelling.match_loosely(words.first() else "", "Replaced") { return [] }
  names.filter_map(name => {
    skipped = spelling.tidy(replacement_opening(name)).words().list().size
    if words.size <= skipped { return none }
    some(replacing(name, try Wording.of(words[skipped..].join(" "))))
  })
}

// ## The same change
//
// There are three tests of that, and each allows for more than the one before.
// - `==` asks for the very same spelling. It's right for counting saved changes, since each was
//   given the spelling of its row as it was saved.
// - `Change.is_same_as` sets spelling aside. It's right for a change that has just been typed or
//   comes from a link, to find its row or to tell that it's been listed twice.
// - `Keyed.says_same_as` also takes a "something else" for the change that it spells out. It's
//   right for asking whether a cook has made a change, since an earlier release may have saved
//   theirs in either form. It would put a change in the wrong row, since two can share a label.

// What's left of a change once its spelling is set aside.
pub type Key = left_out(Text) | doubled(Text) | replaced(Text, Text) | other(Text)

pub fn Change.key(self) -> Key {
  match self {
    :left_out(name) => :left_out(loose_key(name))
    :doubled(name) => :doubled(loose_key(name))
    :replaced(swap) => :replaced(loose_key(swap.ingredient), loose_key(swap.substitute))
    :other(wording) => :other(loose_key(wording))
  }
}

pub fn Change.is_same_as(self, other: Change) -> Bool { @key() == other.key() }

// Whether a cook who typed `own` can be shown this spelling of it instead, and still see the words
// that they typed.
pub fn Change.can_stand_for(self, own: Change) -> Bool {
  self == own or spelling.match_strictly(@raw_label(), own.raw_label())
}

// A change with its keys, which are slow to work out, for code that compares it many times.
pub type Keyed { pub readonly change: Change, pub readonly key: Key, pub readonly label_key: Text? }
  claim @change.key() returns _ and @key == @change.key()
  claim if @label_key is some(words) { words == loose_key(@change.raw_label()) }

pub fn Keyed.new(change: Change) -> Keyed {
  claim result.change == change

  label_key = if change is :other(_) { none } else { some(loose_key(change.raw_label())) }
  Keyed { change, key: change.key(), label_key }
}

fn Keyed.says_same_as(self, other: Keyed) -> Bool {
  @key == other.key
    or (@key is :other(words) and other.label_key == words)
    or (other.key is :other(other_words) and @label_key == other_words)
}

// Whether two reviews have the very same changes, in any order. Neither may list one twice.
pub fn are_same(a: [Change], b: [Change]) -> Bool {
  claim result == are_same_set(a, b)

  a.size == b.size and a.all(change => b.has(change)) and b.all(change => a.has(change))
}

pub spec fn are_same_set(a: [Change], b: [Change]) -> Bool {
  a.size == b.size and every change: Change { a.has(change) == b.has(change) }
}

// Whether two reviews made the recipe the same way, whatever form their changes were saved in.
pub fn are_same_way(first: [Change], second: [Change]) -> Bool {
  claim if are_same_set(first, second) { result }
  claim if result { first.size == second.size }

  if first.size != second.size { return false }
  (a, b) = (first.map(Keyed.new), second.map(Keyed.new))
  a.all(it => b.any(other => it.says_same_as(other)))
    and b.all(it => a.any(other => it.says_same_as(other)))
}

// ## Changes that can go together

// Nobody can both leave an ingredient out and double it.
pub fn Change.clashes_with(self, other: Change) -> Bool {
  self == other or (@ingredient() is not none and @ingredient() == other.ingredient())
}

pub fn are_compatible(changes: [Change]) -> Bool {
  claim if result {
    every name: Text { changes.count(change => alters(change, name)) <= 1 }
  }

  changes.all(change => changes.count(other => change.clashes_with(other)) == 1)
}

pub fn fit(changes: [Change], ingredients: [Ingredient]) -> Bool {
  claim result == every change in changes {
    change is :other(_) or any ingredient in ingredients { alters(change, ingredient.name) }
  }

  changes.all(change => {
    name = change.ingredient() else return true
    ingredients.any(ingredient => ingredient.name == name)
  })
}

spec fn alters(change: Change, name: Str) -> Bool {
  match change {
    :left_out(food) | :doubled(food) => food == name
    :replaced(swap) => swap.ingredient == name
    :other(_) => false
  }
}
