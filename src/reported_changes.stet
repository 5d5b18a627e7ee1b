// Checks the changes that a cook reports, and matches them with earlier cooks'.
import calls
import ../share/changes { Change, Wording, replacing }
import ../share/recipe { Ingredient, spelling_key }

// Returns the changes as they're to be saved. One that's already known takes the known spelling, so
// that "Olive oil" and "olive oil" are counted together.
pub fn accept(reported: [Change], ingredients: [Ingredient], earlier: [Change]) -> List<Change> {
  // No change is lost, which could put a review in the headline or make it evidence for another.
  claim if succeeds { result.size == reported.size }
  claim if succeeds {
    changes.fit(result, ingredients) and changes.are_compatible(result)
  }

  if reported.any(replaces_with_itself) {
    fail calls.invalid("An ingredient can't replace itself. Say what you used instead.")
  }

  known = standard_changes(ingredients) + earlier
  made = reported.map(change => respelled(change, known))
  if not changes.fit(made, ingredients) {
    fail calls.invalid("You've changed an ingredient that isn't in this recipe.")
  }

  if not changes.are_compatible(made) {
    fail calls.invalid("List each change once, and only one for each ingredient.")
  }

  made
}

fn replaces_with_itself(change: Change) -> Bool {
  change is :replaced(swap) and spelling_key(swap.ingredient) == spelling_key(swap.substitute)
}

fn standard_changes(ingredients: [Ingredient]) -> List<Change> {
  ingredients.map(it => Change.left_out(it.name)) + ingredients.map(it => Change.doubled(it.name))
}

fn respelled(change: Change, known: [Change]) -> Change {
  if known.first_where(other => other.is_same_as(change)) is some(same) { return same }
  match change {
    :replaced(swap) => replacing(swap.ingredient, tidied(swap.substitute))
    :other(wording) => :other(tidied(wording))
    else => change
  }
}

fn tidied(wording: Wording) -> Wording {
  Wording.of(recipe.tidy(wording)) else fail calls.invalid("Say what you changed.")
}
