// The ways in which a cook can depart from a recipe.
import ./recipe { Food, Ingredient, is_filled_in, read_alike }

pub type Wording = Text where is_filled_in(it, 100), "Say what it was, in up to 100 characters."

pub data Replacement { ingredient: Food, substitute: Wording }

// Without `other`, a cook who added chili would have nothing to tick, and would be counted as
// having followed the recipe.
pub type Change = left_out(Food) | doubled(Food) | replaced(Replacement) | other(Wording)

pub fn replacing(ingredient: Food, substitute: Wording) -> Change {
  :replaced(Replacement { ingredient, substitute })
}

pub fn Change.ingredient(self) -> Text? {
  match self {
    :left_out(name) | :doubled(name) => name
    :replaced(replacement) => replacement.ingredient
    :other(_) => none
  }
}

pub fn Change.label(self) -> Text {
  match self {
    :left_out(name) => "Left out the {name}"
    :doubled(name) => "Doubled the {name}"
    :replaced(swap) => "Replaced the {swap.ingredient} with {swap.substitute}"
    :other(wording) => wording
  }
}

// Tells changes apart in a link or a table. Their labels don't, since a name can have "with" in it.
pub fn Change.id(self) -> Text { "{@ingredient()?.size else 0}:{@label()}" }

// Two cooks made the same change if they only differ in capitals and spacing.
pub fn Change.is_same_as(self, other: Change) -> Bool {
  match (self, other) {
    (:left_out(a), :left_out(b)) | (:doubled(a), :doubled(b)) => read_alike(a, b)
    (:replaced(a), :replaced(b)) =>
      read_alike(a.ingredient, b.ingredient) and read_alike(a.substitute, b.substitute)
    (:other(a), :other(b)) => read_alike(a, b)
    else => false
  }
}

// Nobody can both leave an ingredient out and double it.
pub fn Change.clashes_with(self, other: Change) -> Bool {
  self == other or (@ingredient() is not none and @ingredient() == other.ingredient())
}

pub fn are_compatible(changes: [Change]) -> Bool {
  claim if result {
    every name: Text { changes.count(change => alters(change, name)) <= 1 }
  }

  changes.all(change => changes.count(other => change.clashes_with(other)) == 1)
}

pub fn fit(changes: [Change], ingredients: [Ingredient]) -> Bool {
  claim result == every change in changes {
    change is :other(_) or any ingredient in ingredients { alters(change, ingredient.name) }
  }

  changes.all(change => {
    name = change.ingredient() else return true
    ingredients.any(ingredient => ingredient.name == name)
  })
}

spec fn alters(change: Change, name: Str) -> Bool {
  match change {
    :left_out(food) | :doubled(food) => food == name
    :replaced(swap) => swap.ingredient == name
    :other(_) => false
  }
}
