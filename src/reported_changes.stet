// Checks the changes that a cook reports, and matches them with earlier cooks'.
import calls
import ../share/changes { Change, Keyed, replacing }
import ../share/recipe { Ingredient }
import ../share/spelling { loose_key, match_loosely }

// What a review is to be saved with. See `Rating`.
pub data Accepted { changes: List<Change>, own_spellings: List<Change> }

// A change that's already known takes the known spelling, so that "Olive oil" and "olive oil" are
// counted together.
pub fn accept(reported: [Change], ingredients: [Ingredient], earlier: [Change]) -> Accepted {
  // No change is lost, which could put a review in the headline or make it evidence for another.
  claim if succeeds { are_as_reported(result.changes, reported) }
  claim if succeeds {
    changes.fit(result.changes, ingredients) and changes.are_compatible(result.changes)
  }

  claim if succeeds {
    every change in result.changes {
      if change is :replaced(swap) { not match_loosely(swap.ingredient, swap.substitute) }
    }
  }

  claim if succeeds {
    every change in result.changes { not change.looks_blank() }
  }

  // One change in two spellings would count as several, and so as evidence for nothing.
  claim if succeeds {
    every j in 0..result.changes.size {
      every i in 0..j { not result.changes[i].is_same_as(result.changes[j]) }
    }
  }

  claim if reported.is_empty() { succeeds }

  if reported.is_empty() { return Accepted { changes: [], own_spellings: [] } }

  // Every other save waits for this one, so each key is worked out once.
  known = (standard_changes(ingredients) + earlier).map(Keyed.new)
  settled = reported.map(change => settle(change, ingredients, known))
  made = settled.map(it => it.shared)
  if has_blank(made, ingredients) { fail calls.invalid("Say what you changed.") }
  if has_self_replacement(made) {
    fail calls.invalid("An ingredient can't replace itself. Say what you used instead.")
  }

  if not changes.fit(made, ingredients) {
    fail calls.invalid("You've changed an ingredient that isn't in this recipe.")
  }

  if not changes.are_compatible(made) or has_repeats(made) {
    fail calls.invalid("List each change once, and only one for each ingredient.")
  }

  own_spellings = settled.filter(it => not it.shared.can_stand_for(it.own)).map(it => it.own)
  Accepted { changes: made, own_spellings }
}

pub spec fn are_as_reported(saved: [Change], reported: [Change]) -> Bool {
  saved.size == reported.size
    and every at in 0..saved.size { is_as_reported(saved[at], reported[at]) }
}

// A change keeps its kind and its ingredient. Only "something else" can become another kind, and
// only if its words are that change's label.
spec fn is_as_reported(saved: Change, reported: Change) -> Bool {
  opaque
  match (saved, reported) {
    (:left_out(a), :left_out(b)) | (:doubled(a), :doubled(b)) => match_loosely(a, b)
    (:replaced(a), :replaced(b)) =>
      match_loosely(a.ingredient, b.ingredient) and is_as_typed(a.substitute, b.substitute)
    (_, :other(wording)) => is_as_typed(saved.raw_label(), wording)
    else => false
  }
}

spec fn is_as_typed(saved: Str, typed: Str) -> Bool {
  saved == spelling.tidy(typed) or match_loosely(saved, typed)
}

// ## What is refused

fn has_repeats(made: [Change]) -> Bool {
  claim result or every j in 0..made.size {
    every i in 0..j { not made[i].is_same_as(made[j]) }
  }

  var seen = Set<changes.Key>()
  for change in made {
    if not seen.add(change.key()) { return true }
  }

  false
}

// Words that stop at "Replaced the butter with" are a replacement that's been left blank.
fn has_blank(made: [Change], ingredients: [Ingredient]) -> Bool {
  claim result or every change in made { not change.looks_blank() }

  unfinished = Set.of(ingredients.map(it => loose_key(changes.replacement_opening(it.name))))
  made.any(change => {
    change.looks_blank() or (change is :other(words) and unfinished.has(loose_key(words)))
  })
}

fn has_self_replacement(made: [Change]) -> Bool {
  claim result or every change in made {
    if change is :replaced(swap) { not match_loosely(swap.ingredient, swap.substitute) }
  }

  made.any(change => change is :replaced(swap) and match_loosely(swap.ingredient, swap.substitute))
}

// ## Settling a spelling

fn standard_changes(ingredients: [Ingredient]) -> List<Change> {
  ingredients.map(it => Change.left_out(it.name)) + ingredients.map(it => Change.doubled(it.name))
}

// A reported change as all of its cooks share it, and in the words of this one.
data Spellings { shared: Change, own: Change }

fn settle(change: Change, ingredients: [Ingredient], known: [Keyed]) -> Spellings {
  claim if succeeds { is_as_reported(result.shared, change) }
  claim if succeeds and known.any(it => it.change.is_same_as(change)) {
    known.any(it => it.change == result.shared)
      or (change is :other(_) and result.shared is :replaced(_))
  }

  if spelled_out(change, ingredients, known) is some(tick) { return tick }
  same = known_spelling(change, known)
  own = with_typed_words(same else change, change)
  Spellings { shared: same else own, own }
}

// A cook who types "Doubled the sugar" under "something else" is counted with those who ticked it.
fn spelled_out(change: Change, ingredients: [Ingredient], known: [Keyed]) -> Spellings? {
  claim if result is some(tick) { is_as_reported(tick.shared, change) }

  :other(wording) = change else return none
  words = loose_key(wording)
  if known.first_where(it => it.label_key == words)?.change is some(shared) {
    :replaced(swap) = shared else return Spellings { shared, own: shared }
    own = changes.possible_replacements(wording, [swap.ingredient]).first() else shared
    return Spellings { shared, own }
  }

  readings = changes.possible_replacements(wording, ingredients.map(it => it.name))
  own = try readings.first_where(it => loose_key(it.raw_label()) == words)
  Spellings { shared: own, own }
}

fn known_spelling(change: Change, known: [Keyed]) -> Change? {
  claim (result is none) != known.any(it => it.change.is_same_as(change))
  claim if result is some(same) {
    known.any(it => it.change == same) and is_as_reported(same, change)
  }

  key = change.key()
  known.first_where(it => it.key == key)?.change
}

// Gives a change the reported substitute or something else. Its ingredient keeps its spelling.
fn with_typed_words(change: Change, reported: Change) -> Change {
  match (change, reported) {
    (:replaced(swap), :replaced(typed)) => replacing(swap.ingredient, typed.substitute.tidied())
    (:other(_), :other(wording)) => :other(wording.tidied())
    else => change
  }
}
