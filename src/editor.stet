// What editors do to recipes.
import calls { Edit, Seen }
import server/backend { Staff, Tx }
import ../share/recipe { Content, Food, Method, Title }
import ../share/spelling { blank_message, looks_blank }
import ./access
import ./catalog { Card }
import ./rules
import ./state { Recipe, State }

export mutation post(_: Staff, edit db: State, edit tx: Tx, content: Content) -> Text {
  insert(edit db, edit tx, content, none)
}

// The new version starts with no reviews, and the original keeps its own.
export mutation post_version(
  _: Staff,
  edit db: State,
  edit tx: Tx,
  original_id: Text,
  content: Content,
) -> Text {
  _ = access.recipe(db, original_id)
  insert(edit db, edit tx, content, original_id)
}

fn insert(edit db: State, edit tx: Tx, content: Content, based_on: Text?) -> Text {
  check_nothing_is_blank(content, is_locked: false)
  check_ingredients_differ(content)
  id = tx.new_id()
  db.recipes.insert(id, Recipe { content, editor_id: tx.user_id, posted_at: tx.now, based_on })
  id
}

pub data Manuscript { content: Content, is_locked: Bool }

export query manuscript(_: Staff, db: State, id: Text) -> Manuscript {
  Manuscript { content: access.recipe(db, id).content, is_locked: db.locks.has(id) }
}

export mutation update(
  _: Staff,
  edit db: State,
  edit tx: Tx,
  id: Text,
  change: Edit<Content>,
) -> Content {
  var saved = access.recipe(db, id)
  content = change.over(saved.content)
  check_nothing_is_blank(content, is_locked: db.locks.has(id))
  check_ingredients_differ(content)
  if db.locks.has(id) {
    if content.ingredients != saved.content.ingredients {
      fail calls.invalid("Someone has reviewed this recipe, so its ingredients can't change.")
    }

    if content.title != saved.content.title { saved.title_revised_at = tx.now }
    if content.summary != saved.content.summary { saved.summary_revised_at = tx.now }
    if content.servings != saved.content.servings { saved.servings_revised_at = tx.now }
    if content.method != saved.content.method { saved.method_revised_at = tx.now }
  }

  if not recipe.are_same_ingredients(saved.content.ingredients, content.ingredients)
      and not saved.ingredient_editor_ids.has(tx.user_id) {
    saved.ingredient_editor_ids.push(tx.user_id)
  }

  saved.content = content
  db.recipes.put(id, saved)
  content
}

export mutation delete(_: Staff, edit db: State, id: Text, seen: Seen<Content>) {
  seen.check_unchanged(access.recipe(db, id).content)
  if db.locks.has(id) {
    fail calls.invalid(
      "Someone has reviewed this recipe, so it can't be deleted. You can retire it."
    )
  }

  db.recipes.remove(id)
}

export mutation set_retired(_: Staff, edit db: State, id: Text, is_retired: Bool) {
  db.recipes.put(id, Recipe { ..access.recipe(db, id), is_retired })
}

export query retired(staff: Staff, db: State) -> List<Card> {
  claim succeeds and every card in result { catalog.is_accurate(card, db) }

  access.retired_recipes(db, staff).map(((id, saved)) => catalog.card(db, id, saved))
}

// If an ingredient that looks blank is locked, nobody can name it, and it mustn't stop the rest
// being edited.
fn check_nothing_is_blank(content: Content, is_locked: Bool) {
  if looks_blank(content.title) { fail calls.invalid(blank_message<Title>, field: "title") }

  if not is_locked and content.ingredients.find_where(it => looks_blank(it.name)) is some(at) {
    fail calls.invalid(blank_message<Food>, field: "ingredients[{at}].name")
  }

  if looks_blank(content.method) { fail calls.invalid(blank_message<Method>, field: "method") }
}

fn check_ingredients_differ(content: Content) {
  claim if succeeds { rules.are_named_apart(content.ingredients) }

  if Set.of(content.ingredients.map(it => it.id)).size != content.ingredients.size {
    fail calls.invalid("Each ingredient needs an id of its own.")
  }

  // "Doubled the butter" has to mean just one line of the list.
  var names = Set<Text>()
  for at, ingredient in content.ingredients {
    if not names.add(spelling.loose_key(ingredient.name)) {
      fail calls.invalid(
        "That's listed twice. Say what each is for, as in “butter for the topping”.",
        field: "ingredients[{at}].name",
      )
    }
  }
}
