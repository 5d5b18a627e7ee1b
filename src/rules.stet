// The rules that every change to the tables has to pass, grouped by what they protect.
// `State.rules` runs each group. Each `proved require` says that no mutation can break that rule.
import server/saved_state { Tx }
import ../share/recipe { Ingredient, Ingredients }
import ../share/spelling { looks_blank }
import ./roles { Role }
import ./state { Recipe, State, cook_id_of, max_reviews, recipe_id_of }

// ## Whose name is on a review

pub fn protect_names(before: State, after: State, edit tx: Tx) {
  only_own_name =
    after.names.all_changes(before.names, (member_id, _, _) => member_id == tx.user_id)
  kept_names = tx.keeps_rule(
    "only editors can set someone else's name",
    only_own_name or tx.role >= Role.editor.rank(),
  )
  proved require kept_names

  // This holds because someone who is only invited has no reviews, which the prover can't see.
  signed_by_cook = after.names.all_changes(before.names, (member_id, _, _) => {
    member_id == tx.user_id or after.reviews.count_by(it => it.cook, member_id) == 0
  })

  tx.guard_rule("only a cook changes the name on their reviews", signed_by_cook)
}

// ## Who writes a recipe, and what it may say

pub fn protect_recipes(before: State, after: State, edit tx: Tx) {
  by_editor = after.recipes.all_changes(before.recipes, (_, _, _) => tx.role >= Role.editor.rank())
  kept_by_editor = tx.keeps_rule("only an editor can change a recipe", by_editor)
  proved require kept_by_editor

  same_poster = after.recipes.all_changes(before.recipes, (_, old_recipe, new_recipe) => {
    saved = new_recipe else return true
    saved.editor_id == (old_recipe?.editor_id else tx.user_id)
  })

  kept_poster = tx.keeps_rule("a recipe stays in the name of whoever posted it", same_poster)
  proved require kept_poster

  names_differ = after.recipes.all_new_values(
    before.recipes,
    saved => saved.content.ingredients,
    have_different_names,
  )
  kept_different = tx.keeps_rule("a recipe lists each ingredient once", names_differ)
  proved require kept_different

  // These aren't in the types, since what an earlier release saved has to open.
  is_titled =
    after.recipes.all_new_values(before.recipes, it => it.content.title, it => not looks_blank(it))
  has_method =
    after.recipes.all_new_values(before.recipes, it => it.content.method, it => not looks_blank(it))
  are_named = after.recipes.all_new_values(
    before.recipes,
    saved => saved.content.ingredients,
    ingredients => ingredients.all(it => not looks_blank(it.name)),
  )
  kept_visible = tx.keeps_rule(
    "a recipe isn't given a title, a method or an ingredient that looks blank",
    is_titled and has_method and are_named,
  )
  proved require kept_visible
}

fn have_different_names(ingredients: Ingredients) -> Bool {
  claim result == are_named_apart(ingredients)

  var names = Set<Text>()
  for ingredient in ingredients {
    if not names.add(spelling.loose_key(ingredient.name)) { return false }
  }

  true
}

pub spec fn are_named_apart(ingredients: [Ingredient]) -> Bool {
  every j in 0..ingredients.size {
    every i in 0..j {
      not spelling.match_loosely(ingredients[i].name, ingredients[j].name)
    }
  }
}

// ## A reviewed recipe stays the dish that was rated

pub fn protect_what_was_rated(before: State, after: State, edit tx: Tx) {
  locked_by_review =
    after.locks.all_changes(before.locks, (id, _, _) => after.count_held(id, tx.user_id) > 0)
  kept_open = tx.keeps_rule("only a review locks a recipe", locked_by_review)
  proved require kept_open

  stays_locked = after.locks.all_old_rows(before.locks, _ => false)
  kept_locks = tx.keeps_rule("a recipe is never unlocked", stays_locked)
  proved require kept_locks

  same_ingredients = after.recipes.all_changes(before.recipes, (id, old_recipe, new_recipe) => {
    previous = old_recipe else return true
    not after.locks.has(id) or new_recipe?.content.ingredients == previous.content.ingredients
  })

  kept_ingredients = tx.keeps_rule("a reviewed recipe keeps its ingredients", same_ingredients)
  proved require kept_ingredients

  revised_openly = after.recipes.all_changes(before.recipes, (id, old_recipe, new_recipe) => {
    saved = new_recipe else return true
    has_true_dates(old_recipe, saved, after.locks.has(id), tx.now)
  })

  kept_revisions =
    tx.keeps_rule("a reviewed recipe says when each part last changed", revised_openly)
  proved require kept_revisions
}

// Whether each part that changed after a review is dated `now`, and every other date has stayed.
fn has_true_dates(old_recipe: Recipe?, saved: Recipe, is_locked: Bool, now: Moment) -> Bool {
  (was, content) = (old_recipe?.content else saved.content, saved.content)
  parts = [
    (content.title != was.title, old_recipe?.title_revised_at, saved.title_revised_at),
    (content.summary != was.summary, old_recipe?.summary_revised_at, saved.summary_revised_at),
    (content.servings != was.servings, old_recipe?.servings_revised_at, saved.servings_revised_at),
    (content.method != was.method, old_recipe?.method_revised_at, saved.method_revised_at),
  ]

  parts.all(((is_changed, old_date, date)) => {
    date == if is_locked and is_changed { some(now) } else { old_date }
  })
}

// ## Nobody rates their own work

pub fn protect_impartiality(before: State, after: State, edit tx: Tx) {
  not_own_recipe = after.reviews.all_changes(before.reviews, (key, _, saved) => {
    saved is none or after.recipes.get(recipe_id_of(key))?.editor_id != cook_id_of(key)
  })

  kept_impartial = tx.keeps_rule("nobody rates a recipe that they posted", not_own_recipe)
  proved require kept_impartial

  lists_editors = after.recipes.all_changes(before.recipes, (_, old_recipe, new_recipe) => {
    saved = new_recipe else return true
    previous = old_recipe else return saved.ingredient_editor_ids.is_empty()
    lists_ingredient_editors(previous, saved, tx.user_id)
  })

  kept_editors =
    tx.keeps_rule("a recipe lists just those who changed its ingredients", lists_editors)
  proved require kept_editors

  not_own_ingredients = after.reviews.all_changes(before.reviews, (key, _, saved) => {
    saved is none
      or after.recipes.get(recipe_id_of(key))?.ingredient_editor_ids.has(cook_id_of(key)) != true
  })

  kept_barred =
    tx.keeps_rule("nobody rates a recipe whose ingredients they changed", not_own_ingredients)
  proved require kept_barred
}

// Whether everyone who was listed still is, and the user has joined them just if this edit changed
// the ingredients.
fn lists_ingredient_editors(previous: Recipe, saved: Recipe, user_id: Str) -> Bool {
  (old_ids, ids) = (previous.ingredient_editor_ids, saved.ingredient_editor_ids)
  is_changed =
    not recipe.are_same_ingredients(previous.content.ingredients, saved.content.ingredients)
  old_ids.all(id => ids.has(id))
    and ids.all(id => old_ids.has(id) or (is_changed and id == user_id))
    and (ids.has(user_id) or not is_changed)
}

// ## Who writes a review, and when

pub fn protect_reviews(before: State, after: State, edit tx: Tx) {
  only_own_review = after.reviews.all_changes(
    before.reviews,
    (key, _, saved) => saved is none or cook_id_of(key) == tx.user_id,
  )
  kept_authors = tx.keeps_rule("only its cook can write or alter a review", only_own_review)
  proved require kept_authors

  not_retired = after.reviews.all_changes(before.reviews, (key, previous, _) => {
    previous is not none or after.recipes.get(recipe_id_of(key))?.is_retired == false
  })

  kept_retired = tx.keeps_rule("a retired recipe takes no new reviews", not_retired)
  proved require kept_retired

  within_limit = after.reviews.all_changes(before.reviews, (key, previous, _) => {
    previous is not none or after.count_held(recipe_id_of(key), cook_id_of(key)) <= max_reviews
  })

  kept_limit = tx.keeps_rule("a cook holds at most ten reviews of a recipe", within_limit)
  proved require kept_limit
}

// ## No review is removed in secret

pub fn protect_removals(before: State, after: State, edit tx: Tx) {
  by_cook_or_admin = after.reviews.all_changes(before.reviews, (key, _, saved) => {
    saved is not none or cook_id_of(key) == tx.user_id or tx.role >= Role.admin.rank()
  })

  kept_removals = tx.keeps_rule("only an admin removes another's review", by_cook_or_admin)
  proved require kept_removals

  // A count can go wrong if a review goes, or if its recipe is saved.
  are_removals_counted = after.reviews.all_changes(before.reviews, (key, _, saved) => {
    saved is not none or counts_removals(before, after, tx, recipe_id_of(key))
  })

  are_counts_true = after.recipes.all_changes(before.recipes, (id, _, new_recipe) => {
    new_recipe is none or counts_removals(before, after, tx, id)
  })

  kept_count = tx.keeps_rule(
    "a recipe's count of removals rises by one for each, and for nothing else",
    are_removals_counted and are_counts_true,
  )
  proved require kept_count
}

// Whether a change raised a recipe's count of removals by the number of other people's reviews that
// went. An admin's own may be counted or not, since they can either remove it or withdraw it.
fn counts_removals(before: State, after: State, tx: Tx, recipe_id: Str) -> Bool {
  rise = removed_from(after, recipe_id) - removed_from(before, recipe_id)
  gone = count_others(before, recipe_id, tx.user_id) - count_others(after, recipe_id, tx.user_id)
  own_gone = before.count_held(recipe_id, tx.user_id) - after.count_held(recipe_id, tx.user_id)
  rise == gone or (tx.role >= Role.admin.rank() and gone < rise <= gone + own_gone)
}

fn removed_from(db: State, recipe_id: Str) -> Int {
  db.recipes.get(recipe_id)?.removed_reviews else 0
}

fn count_others(db: State, recipe_id: Str, cook_id: Str) -> Int {
  db.reviews.count_under(recipe_id) - db.count_held(recipe_id, cook_id)
}
