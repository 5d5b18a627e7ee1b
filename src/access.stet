// Who may do what. Queries and mutations get their rows from these functions, and don't test the
// user themselves.
import calls
import server/backend { Staff, User }
import server/private_rows
import ../share/ratings { SignedRating }
import ./roles { Role }
import ./state { Photo, Recipe, Review, ReviewKey, State }

pub fn is_editor(user: User) -> Bool { user.role >= Role.editor.rank() }
pub fn is_admin(user: User) -> Bool { user.role >= Role.admin.rank() }

// Recipes are published, so even a visitor may read them. The newest comes first.
pub fn listed_recipes(db: State) -> List<(Text, Recipe)> {
  db.recipes.all().reversed().to_list().filter(((_, saved)) => not saved.is_retired)
}

// Only editors get a list of these, though anyone can follow a link to one.
pub fn retired_recipes(db: State, _editor: Staff) -> List<(Text, Recipe)> {
  db.recipes.all().reversed().to_list().filter(((_, saved)) => saved.is_retired)
}

pub fn recipe(db: State, id: Str) -> Recipe {
  db.recipes.get(id) else fail calls.not_found("That recipe isn't here. It may have been deleted.")
}

pub fn photo(db: State, recipe_id: Str) -> Photo? { db.recipes.get(recipe_id)?.photo }

pub fn original_of(db: State, saved: Recipe) -> (Text, Recipe)? {
  id = try saved.based_on
  (id, try db.recipes.get(id))
}

pub fn versions_of(db: State, id: Str) -> List<(Text, Recipe)> {
  db.recipes.all_with_key(it => it.based_on, id).to_list()
}

// Returns why this cook may not review the recipe, or none if they may. Retiring it doesn't stop
// them from correcting a review.
pub fn review_refusal(saved: Recipe, cook_id: Str, is_new: Bool) -> Text? {
  if saved.editor_id == cook_id { return "You posted this recipe, so it's for others to rate." }
  if saved.ingredient_editor_ids.has(cook_id) {
    return "You changed this recipe's ingredients, so it's for others to rate."
  }

  if saved.is_retired and is_new { return "This recipe is retired, and takes no new reviews." }

  none
}

// This is apart from the refusals above so that it doesn't take away a form that's being filled in.
pub fn limit_refusal(db: State, recipe_id: Str, cook_id: Str) -> Text? {
  if db.count_held(recipe_id, cook_id) < state.max_reviews { return none }
  "You have {state.max_reviews} reviews of this recipe, which is the limit. Withdraw one to add another."
}

pub fn recipe_to_review(db: State, id: Str, cook_id: Str, is_new: Bool) -> Recipe {
  saved = recipe(db, id)
  if review_refusal(saved, cook_id, is_new) is some(reason) { fail calls.forbidden(reason) }

  saved
}

// Reviews are published too.
pub fn reviews_of(db: State, recipe_id: Str) -> List<(ReviewKey, Review)> {
  claim identical(result, db.saved_reviews(recipe_id))

  rows = db.reviews.all().under(recipe_id).to_list()

  // The two lists have the same rows, and each is in the order of their keys.
  prove db.are_reviews_of(recipe_id, rows)
  prove every row in rows {
    any entry in db.reviews.entries() { identical(entry, row) }
  }

  prove every row in rows {
    any entry in db.saved_reviews(recipe_id) { identical(entry, row) }
  }

  prove every entry in db.saved_reviews(recipe_id) {
    any row in rows { identical(entry, row) }
  }

  proof same_members_sorted(rows, db.saved_reviews(recipe_id), ((a, _), (b, _)) => a < b)
  rows
}

pub fn ratings_of(db: State, recipe_id: Str) -> List<SignedRating> {
  claim result == db.saved_ratings(recipe_id)

  // The list of recipes reads every review, so this moves each rating where `map` would copy it.
  var found = List<SignedRating>()
  for ((_, cook_id, _), saved) in take reviews_of(db, recipe_id) {
    found.push((take saved.rating).signed(cook_id))
  }

  found
}

pub fn review(db: State, key: ReviewKey) -> Review? { db.reviews.get(key) }

pub fn review_to_edit(db: State, key: ReviewKey) -> Review {
  review(db, key)
    else fail calls.not_found("You have no such review. It may have been withdrawn or removed.")
}

pub fn own_reviews(db: State, user: User) -> List<(ReviewKey, Review)> {
  db.reviews.all_with_key(it => it.cook, user.id).to_list()
}

pub fn saved_ids(db: State, user: User) -> List<Text> {
  claim if not result.is_empty() { db.boxes.row(user.id)?.owner == user.id }

  stored = db.boxes.get(user.id) else return []
  stored.read(private_rows.read_as(user.id))?.recipe_ids else []
}

// This leaves out any that has been deleted since.
pub fn saved_recipes(db: State, user: User) -> List<(Text, Recipe)> {
  db.recipes.get_all(saved_ids(db, user))
}
