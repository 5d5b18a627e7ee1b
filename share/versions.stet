// A reviewed recipe's ingredients are locked, so an editor improves it by posting a new version.
import ./changes { Change }
import ./recipe { Amount, Food, Ingredient }

// Returns the ingredients with this change made, for the editor to look over.
pub fn adopt(change: Change, ingredients: [Ingredient]) -> List<Ingredient> {
  ingredients.filter_map(it => if change.ingredient() == it.name {
    changed(it, change)
  } else {
    some(it)
  })
}

fn changed(ingredient: Ingredient, change: Change) -> Ingredient? {
  match change {
    :left_out(_) => none
    :doubled(_) => Ingredient { ..ingredient, amount: twice(ingredient.amount) }
    :replaced(swap) => Ingredient { ..ingredient, name: Food(swap.substitute.tidied()) }
    :other(_) => ingredient
  }
}

// An amount is free text, such as "1 1/2 cups (360 ml)", so the arithmetic is left to the editor.
fn twice(amount: Amount) -> Amount {
  if amount.is_blank() { "extra" } else { Amount.of("2 × {amount}") else "extra" }
}
