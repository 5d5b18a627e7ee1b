// The ways in which a cook can depart from a recipe.
import ./recipe { Food, Ingredient, is_filled_in }

pub type Wording = Text where is_filled_in(it, 100), "Say what it was, in up to 100 characters."

pub data Replacement { ingredient: Food, substitute: Wording }

// Without `other`, a cook who added chili would have nothing to tick, and would be counted as
// having followed the recipe.
pub type Change = left_out(Food) | doubled(Food) | replaced(Replacement) | other(Wording)

pub fn replacing(ingredient: Food, substitute: Wording) -> Change {
  :replaced(Replacement { ingredient, substitute })
}

pub fn Change.ingredient(self) -> Text? {
  match self {
    :left_out(name) | :doubled(name) => name
    :replaced(replacement) => replacement.ingredient
    :other(_) => none
  }
}

pub fn Change.label(self) -> Text {
  match self {
    :left_out(name) => "Left out the {name}"
    :doubled(name) => "Doubled the {name}"
    :replaced(swap) => "Replaced the {swap.ingredient} with {swap.substitute}"
    :other(wording) => wording
  }
}

// Two cooks made the same change if its labels differ only in capitals and spacing.
pub fn Change.is_same_as(self, other: Change) -> Bool {
  recipe.spelling_key(@label()) == recipe.spelling_key(other.label())
}

// Nobody can both leave an ingredient out and double it.
pub fn Change.clashes_with(self, other: Change) -> Bool {
  self == other or (@ingredient() is not none and @ingredient() == other.ingredient())
}

pub fn are_compatible(changes: [Change]) -> Bool {
  changes.all(change => changes.count(other => change.clashes_with(other)) == 1)
}

pub fn fit(changes: [Change], ingredients: [Ingredient]) -> Bool {
  changes.all(change => {
    name = change.ingredient() else return true
    ingredients.any(ingredient => ingredient.name == name)
  })
}
