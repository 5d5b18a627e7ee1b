// Checks the changes that a cook reports, and matches them with earlier cooks'.
import calls
import ../share/changes { Change, Keyed, Wording, replacing }
import ../share/recipe { Food, Ingredient }
import ../share/spelling { loose_key, match_loosely }

// Returns the changes as they're to be saved. One that's already known takes the known spelling, so
// that "Olive oil" and "olive oil" are counted together.
pub fn accept(reported: [Change], ingredients: [Ingredient], earlier: [Change]) -> List<Change> {
  // No change is lost, which could put a review in the headline or make it evidence for another.
  claim if succeeds { are_as_reported(result, reported) }
  claim if succeeds {
    changes.fit(result, ingredients) and changes.are_compatible(result)
  }

  claim if succeeds {
    every change in result {
      if change is :replaced(swap) { not match_loosely(swap.ingredient, swap.substitute) }
    }
  }

  claim if succeeds {
    every change in result { not change.looks_blank() }
  }

  // One change in two spellings would count as several, and so as evidence for nothing.
  claim if succeeds {
    every j in 0..result.size {
      every i in 0..j { not result[i].is_same_as(result[j]) }
    }
  }

  claim if reported.is_empty() { succeeds }

  if reported.is_empty() { return [] }

  // Every other save waits for this one, so each key is worked out once.
  known = (standard_changes(ingredients) + earlier).map(Keyed.new)
  made = reported.map(change => respelled(change, ingredients, known))
  if has_blank(made, ingredients) { fail calls.invalid("Say what you changed.") }
  if has_self_replacement(made) {
    fail calls.invalid("An ingredient can't replace itself. Say what you used instead.")
  }

  if not changes.fit(made, ingredients) {
    fail calls.invalid("You've changed an ingredient that isn't in this recipe.")
  }

  if not changes.are_compatible(made) or has_repeats(made) {
    fail calls.invalid("List each change once, and only one for each ingredient.")
  }

  made
}

// The cook's own words for each change that `accept` gave a spelling that doesn't look like them.
pub fn own_spellings(accepted: [Change], reported: [Change]) -> List<Change> {
  require accepted.size == reported.size

  var found = List<Change>()
  for at, change in accepted {
    own = in_own_words(change, reported[at]) else continue
    if not spelling.match_strictly(own.raw_label(), change.raw_label()) { found.push(own) }
  }

  found
}

fn in_own_words(accepted: Change, reported: Change) -> Change? {
  match (accepted, reported) {
    (:other(_), :other(wording)) => :other(wording.tidied())
    (:replaced(swap), :replaced(typed)) => replacing(swap.ingredient, typed.substitute.tidied())
    (:replaced(swap), :other(wording)) =>
      changes.possible_replacements(wording, [swap.ingredient]).first()
    else => none
  }
}

pub spec fn are_as_reported(saved: [Change], reported: [Change]) -> Bool {
  saved.size == reported.size
    and every at in 0..saved.size { is_as_reported(saved[at], reported[at]) }
}

// A change keeps its kind and its ingredient. Only "something else" can become another kind, and
// only if its words are that change's label.
spec fn is_as_reported(saved: Change, reported: Change) -> Bool {
  opaque
  match (saved, reported) {
    (:left_out(a), :left_out(b)) | (:doubled(a), :doubled(b)) => match_loosely(a, b)
    (:replaced(a), :replaced(b)) =>
      match_loosely(a.ingredient, b.ingredient) and is_as_typed(a.substitute, b.substitute)
    (_, :other(wording)) => is_as_typed(saved.raw_label(), wording)
    else => false
  }
}

spec fn is_as_typed(saved: Str, typed: Str) -> Bool {
  saved == spelling.tidy(typed) or match_loosely(saved, typed)
}

fn has_repeats(made: [Change]) -> Bool {
  claim result or every j in 0..made.size {
    every i in 0..j { not made[i].is_same_as(made[j]) }
  }

  var seen = Set<changes.Key>()
  for change in made {
    if not seen.add(change.key()) { return true }
  }

  false
}

// Words that stop at "Replaced the butter with" are a replacement that's been left blank.
fn has_blank(made: [Change], ingredients: [Ingredient]) -> Bool {
  claim result or every change in made { not change.looks_blank() }

  unfinished = Set.of(ingredients.map(it => loose_key(changes.replacement_opening(it.name))))
  made.any(change => {
    change.looks_blank() or (change is :other(words) and unfinished.has(loose_key(words)))
  })
}

fn has_self_replacement(made: [Change]) -> Bool {
  claim result or every change in made {
    if change is :replaced(swap) { not match_loosely(swap.ingredient, swap.substitute) }
  }

  made.any(change => change is :replaced(swap) and match_loosely(swap.ingredient, swap.substitute))
}

fn standard_changes(ingredients: [Ingredient]) -> List<Change> {
  ingredients.map(it => Change.left_out(it.name)) + ingredients.map(it => Change.doubled(it.name))
}

// A cook who types "Doubled the sugar" under "something else" is counted with those who ticked it.
fn spelled_out(change: Change, ingredients: [Ingredient], known: [Keyed]) -> Change? {
  claim if result is some(tick) { is_as_reported(tick, change) }

  :other(wording) = change else return none
  words = loose_key(wording)
  if known.first_where(it => it.label_key == words) is some(tick) { return tick.change }
  changes.possible_replacements(wording, ingredients.map(it => it.name))
    .first_where(it => loose_key(it.raw_label()) == words)
}

fn known_spelling(change: Change, known: [Keyed]) -> Change? {
  claim (result is none) != known.any(it => it.change.is_same_as(change))
  claim if result is some(same) {
    known.any(it => it.change == same) and is_as_reported(same, change)
  }

  key = change.key()
  known.first_where(it => it.key == key)?.change
}

fn respelled(change: Change, ingredients: [Ingredient], known: [Keyed]) -> Change {
  claim if succeeds { is_as_reported(result, change) }
  claim if succeeds and known.any(it => it.change.is_same_as(change)) {
    known.any(it => it.change == result) or (change is :other(_) and result is :replaced(_))
  }

  if spelled_out(change, ingredients, known) is some(tick) { return tick }
  if known_spelling(change, known) is some(same) { return same }
  match change {
    :replaced(swap) => replacing(swap.ingredient, swap.substitute.tidied())
    :other(wording) => :other(wording.tidied())
    else => change
  }
}
