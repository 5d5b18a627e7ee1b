// What editors do to recipes.
import calls
import server/backend { Staff, Tx }
import ../share/recipe { Content }
import ./state { Recipe, State }

export mutation post(_: Staff, edit db: State, edit tx: Tx, content: Content) -> Text {
  check_names_differ(content)
  id = tx.new_id()
  db.recipes.insert(id, Recipe { content, editor_id: tx.user_id, posted_at: tx.now })
  id
}

// "Doubled the butter" has to mean just one line of the list.
fn check_names_differ(content: Content) {
  var names = Set<Text>()
  for at, ingredient in content.ingredients {
    if not names.add(recipe.spelling_key(ingredient.name)) {
      fail calls.invalid(
        "That's listed twice. Say what each is for, as in “butter for the topping”.",
        field: "ingredients[{at}].name",
      )
    }
  }
}
