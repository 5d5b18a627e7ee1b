// What the server saves, and the rules that it follows. Rows are held in memory, and each change is
// synced to a log on disk before the reply is sent.
import server/backend_uploads { SavedFile }
import server/members
import server/private_rows { Private }
import server/saved_state
import server/store
import ../share/changes
import ../share/ratings { Rating, SignedRating }
import ../share/recipe { Content, Ingredient, Ingredients }
import ../share/review { Comment }
import ../share/spelling { looks_blank }
import ./roles { Role }

// A form shows the message that follows each `where`.
pub type UserName = Text
  where not it.is_blank() and it.char_count() <= 100, "Enter a name of up to 100 characters."

// Each photo has its own id, so that a page can tell when one has been replaced.
pub data Photo { id: Text, file: SavedFile }

pub data Recipe {
  content: Content,
  editor_id: Text,
  posted_at: Moment,
  photo: Photo? = none,
  is_retired: Bool = false,
  removed_reviews: Int = 0,  // how many an admin has removed
  based_on: Text? = none,    // the id of the recipe that this is a new version of

  // When each part that could change the dish was last edited, if that was after a review.
  title_revised_at: Moment? = none,
  summary_revised_at: Moment? = none,
  servings_revised_at: Moment? = none,
  method_revised_at: Moment? = none,

  // Everyone who has saved a change to the ingredients, and so may never review this recipe.
  ingredient_editor_ids: List<Text> = [],
}

pub data RecipeIndexes { based_on: store.Index<Text> }

pub RecipeIndexes is store.Indexes<Text, Recipe> {
  fn add_keys(edit self, _id: Text, saved: Recipe) {
    if saved.based_on is some(original) { @based_on.add(original) }
  }
}

pub data Review { rating: Rating, comment: Comment, written_at: Moment }

// How many reviews a cook may hold of one recipe.
pub const max_reviews = 10

// A recipe's id, a cook's, and then the review's own, which sorts after that cook's earlier ones.
// It's a tuple because the store can't walk a record's keys by their first parts. Functions take
// the ids in this order too.
pub type ReviewKey = (Text, Text, Text)

pub fn recipe_id_of(key: ReviewKey) -> Str { key.0 }
pub fn cook_id_of(key: ReviewKey) -> Str { key.1 }
pub fn review_id_of(key: ReviewKey) -> Str { key.2 }

// A cook used to have just one review of a recipe, so it had no id.
fn with_review_id(key: (Text, Text)) -> ReviewKey? { (key.0, key.1, "0") }

pub data ReviewIndexes { cook: store.Index<Text> }

pub ReviewIndexes is store.Indexes<ReviewKey, Review> {
  fn add_keys(edit self, key: ReviewKey, _review: Review) { @cook.add(cook_id_of(key)) }
}

// The recipes that a cook has saved, in that order. Nobody else may see which.
pub data RecipeBox { recipe_ids: List<Text> }

pub type State {
  // By user id. Show these to others, and not email addresses.
  pub names: store.Table<Text, UserName> = store.Table(),
  pub recipes: store.Table<Text, Recipe, store.InMemory, RecipeIndexes> = store.Table(),  // by id
  pub reviews: store.Table<ReviewKey, Review, store.InMemory, ReviewIndexes> = store.Table(),
  pub boxes: store.Table<Text, Private<RecipeBox>> = store.Table(),  // by user id

  // When each recipe was first reviewed, by its id. A lock outlasts the review that made it.
  pub locks: store.Table<Text, Moment> = store.Table(),
}

pub State is store.Tables { reviews as store.key_version(2, by: with_review_id) }

// Saves the caller's review, and locks the recipe if this is its first.
pub fn State.put_review(
  edit self,
  tx: saved_state.Tx,
  recipe_id: Str,
  id: Str,
  take saved: Review,
) {
  @reviews.put((recipe_id, tx.user_id, id), saved)
  if not @locks.has(recipe_id) { @locks.insert(recipe_id, tx.now) }
}

// What the claims mean by a recipe's reviews. This looks through the whole table, so it doesn't
// depend on how src/access.stet finds them.
pub spec fn State.saved_reviews(self, recipe_id: Str) -> [(ReviewKey, Review)] {
  @reviews.entries().filter(((key, _)) => recipe_id_of(key) == recipe_id)
}

pub spec fn State.saved_ratings(self, recipe_id: Str) -> [SignedRating] {
  @saved_reviews(recipe_id).map(((key, saved)) => saved.rating.signed(cook_id_of(key)))
}

// Each of these rows is one of that recipe's, just as it's saved.
pub spec fn State.are_reviews_of(self, recipe_id: Str, rows: [(ReviewKey, Review)]) -> Bool {
  every (key, saved) in rows {
    recipe_id_of(key) == recipe_id and identical(@reviews.row(key), some(saved))
  }
}

fn State.removed_from(self, recipe_id: Str) -> Int {
  @recipes.get(recipe_id)?.removed_reviews else 0
}

// Whether a change raised a recipe's count of removals by the number of other people's reviews that
// went. An admin's own may be counted or not, since they can either remove it or withdraw it.
fn counts_removals(before: State, after: State, tx: saved_state.Tx, recipe_id: Str) -> Bool {
  rise = after.removed_from(recipe_id) - before.removed_from(recipe_id)
  gone = before.count_others(recipe_id, tx.user_id) - after.count_others(recipe_id, tx.user_id)
  own_gone = before.count_held(recipe_id, tx.user_id) - after.count_held(recipe_id, tx.user_id)
  rise == gone or (tx.role >= Role.admin.rank() and gone < rise <= gone + own_gone)
}

// One cook's reviews of one recipe, with the oldest first.
pub fn State.held(self, recipe_id: Str, cook_id: Str) -> List<(ReviewKey, Review)> {
  claim @are_reviews_of(recipe_id, result)
  claim every (key, _) in result { cook_id_of(key) == cook_id }

  claim every key: ReviewKey {
    if recipe_id_of(key) == recipe_id
        and cook_id_of(key) == cook_id
        and @reviews.row(key) is not none {
      any (found, _) in result { found == key }
    }
  }

  @reviews.all().under((recipe_id, cook_id)).to_list()
}

// How many reviews of this recipe the cook holds.
pub fn State.count_held(self, recipe_id: Str, cook_id: Str) -> Int {
  @reviews.count_under((recipe_id, cook_id))
}

fn State.count_others(self, recipe_id: Str, cook_id: Str) -> Int {
  @reviews.count_under(recipe_id) - @count_held(recipe_id, cook_id)
}

// Whether none of that cook's other reviews of the recipe has just these changes.
fn State.is_only_one_with(self, key: ReviewKey, made: [changes.Change]) -> Bool {
  claim result == @is_way_free(key, made)

  @held(recipe_id_of(key), cook_id_of(key))
    .all(((other, saved)) => other == key or not changes.are_same(made, saved.rating.changes))
}

pub spec fn State.is_way_free(self, key: ReviewKey, made: [changes.Change]) -> Bool {
  every other: ReviewKey {
    if recipe_id_of(other) == recipe_id_of(key)
        and cook_id_of(other) == cook_id_of(key)
        and review_id_of(other) != review_id_of(key)
        and @reviews.row(other) is some(saved) {
      not changes.are_same_set(made, saved.rating.changes)
    }
  }
}

// No cook has two reviews of one recipe with the same changes. `invariants` shows that this is true
// at a start and after every change.
pub spec fn State.is_valid(self) -> Bool {
  every key: ReviewKey {
    if @reviews.row(key) is some(saved) { @is_way_free(key, saved.rating.changes) }
  }
}

fn State.has_different_ways(self) -> Bool {
  claim if result { @is_valid() }

  for (key, saved) in @reviews.all().to_list() {
    if not @is_only_one_with(key, saved.rating.changes) { return false }
  }

  true
}

pub proof fn new_state_is_valid() { claim State {}.is_valid() }

// Whether each part that changed after a review is dated `now`, and every other date has stayed.
fn has_true_dates(old_recipe: Recipe?, saved: Recipe, is_locked: Bool, now: Moment) -> Bool {
  (was, content) = (old_recipe?.content else saved.content, saved.content)
  parts = [
    (content.title != was.title, old_recipe?.title_revised_at, saved.title_revised_at),
    (content.summary != was.summary, old_recipe?.summary_revised_at, saved.summary_revised_at),
    (content.servings != was.servings, old_recipe?.servings_revised_at, saved.servings_revised_at),
    (content.method != was.method, old_recipe?.method_revised_at, saved.method_revised_at),
  ]

  parts.all(((is_changed, old_date, date)) => {
    date == if is_locked and is_changed { some(now) } else { old_date }
  })
}

// Whether everyone who was listed still is, and the user has joined them just if this edit changed
// the ingredients.
fn lists_ingredient_editors(previous: Recipe, saved: Recipe, user_id: Str) -> Bool {
  (old_ids, ids) = (previous.ingredient_editor_ids, saved.ingredient_editor_ids)
  is_changed =
    not recipe.are_same_ingredients(previous.content.ingredients, saved.content.ingredients)
  old_ids.all(id => ids.has(id))
    and ids.all(id => old_ids.has(id) or (is_changed and id == user_id))
    and (ids.has(user_id) or not is_changed)
}

fn have_different_names(ingredients: Ingredients) -> Bool {
  claim result == are_named_apart(ingredients)

  var names = Set<Text>()
  for ingredient in ingredients {
    if not names.add(spelling.loose_key(ingredient.name)) { return false }
  }

  true
}

pub spec fn are_named_apart(ingredients: [Ingredient]) -> Bool {
  every j in 0..ingredients.size {
    every i in 0..j {
      not spelling.match_loosely(ingredients[i].name, ingredients[j].name)
    }
  }
}

pub const database = saved_state.Database<State>.new()

// Users sign in with an email address that they've shown is theirs. Their session is in a cookie.
pub const store_options: saved_state.Options = saved_state.Options {
  members: members.Options {
    token_transport: :cookie,
    names: :confirmed_emails,
    // So that an admin who leaves can be removed by another. Any admin can then demote or disable
    // the rest, so say that in your README.
    top_role: Role.admin.rank(),
  },
}

pub State is saved_state.Stored {
  keeps_members = true
  keeps_jobs = true
  keeps_files = true
  staff_role = Role.editor.rank()  // The lowest rank for an export that takes `Staff`.

  // This runs after every change, whichever mutation, job or sign-up made it. If a rule is broken,
  // nothing is saved. Each `proved require` says that no mutation can break that rule.
  fn rules(before: State, after: State, edit tx: saved_state.Tx) {
    State { names, recipes, reviews, boxes, locks } = after

    only_own_name = names.all_changes(before.names, (member_id, _, _) => member_id == tx.user_id)
    kept_names = tx.keeps_rule(
      "only editors can set someone else's name",
      only_own_name or tx.role >= Role.editor.rank(),
    )
    proved require kept_names

    // This holds because someone who is only invited has no reviews, which the prover can't see.
    signed_by_cook = names.all_changes(before.names, (member_id, _, _) => {
      member_id == tx.user_id or reviews.count_by(it => it.cook, member_id) == 0
    })

    tx.guard_rule("only a cook changes the name on their reviews", signed_by_cook)

    by_editor = recipes.all_changes(before.recipes, (_, _, _) => tx.role >= Role.editor.rank())
    kept_by_editor = tx.keeps_rule("only an editor can change a recipe", by_editor)
    proved require kept_by_editor

    same_poster = recipes.all_changes(before.recipes, (_, old_recipe, new_recipe) => {
      saved = new_recipe else return true
      saved.editor_id == (old_recipe?.editor_id else tx.user_id)
    })

    kept_poster = tx.keeps_rule("a recipe stays in the name of whoever posted it", same_poster)
    proved require kept_poster

    revised_openly = recipes.all_changes(before.recipes, (id, old_recipe, new_recipe) => {
      saved = new_recipe else return true
      has_true_dates(old_recipe, saved, locks.has(id), tx.now)
    })

    kept_revisions =
      tx.keeps_rule("a reviewed recipe says when each part last changed", revised_openly)
    proved require kept_revisions

    same_ingredients = recipes.all_changes(before.recipes, (id, old_recipe, new_recipe) => {
      previous = old_recipe else return true
      not locks.has(id) or new_recipe?.content.ingredients == previous.content.ingredients
    })

    kept_ingredients = tx.keeps_rule("a reviewed recipe keeps its ingredients", same_ingredients)
    proved require kept_ingredients

    lists_editors = recipes.all_changes(before.recipes, (_, old_recipe, new_recipe) => {
      saved = new_recipe else return true
      previous = old_recipe else return saved.ingredient_editor_ids.is_empty()
      lists_ingredient_editors(previous, saved, tx.user_id)
    })

    kept_editors =
      tx.keeps_rule("a recipe lists just those who changed its ingredients", lists_editors)
    proved require kept_editors

    names_differ = recipes.all_new_values(
      before.recipes,
      saved => saved.content.ingredients,
      have_different_names,
    )
    kept_different = tx.keeps_rule("a recipe lists each ingredient once", names_differ)
    proved require kept_different

    // These aren't in the types, since what an earlier release saved has to open.
    is_titled =
      recipes.all_new_values(before.recipes, it => it.content.title, it => not looks_blank(it))
    has_method =
      recipes.all_new_values(before.recipes, it => it.content.method, it => not looks_blank(it))
    are_named = recipes.all_new_values(
      before.recipes,
      saved => saved.content.ingredients,
      ingredients => ingredients.all(it => not looks_blank(it.name)),
    )
    kept_visible = tx.keeps_rule(
      "a recipe isn't given a title, a method or an ingredient that looks blank",
      is_titled and has_method and are_named,
    )
    proved require kept_visible

    locked_by_review =
      locks.all_changes(before.locks, (id, _, _) => after.count_held(id, tx.user_id) > 0)
    kept_open = tx.keeps_rule("only a review locks a recipe", locked_by_review)
    proved require kept_open

    stays_locked = locks.all_old_rows(before.locks, _ => false)
    kept_locks = tx.keeps_rule("a recipe is never unlocked", stays_locked)
    proved require kept_locks

    only_own_review = reviews.all_changes(
      before.reviews,
      (key, _, saved) => saved is none or cook_id_of(key) == tx.user_id,
    )
    kept_authors = tx.keeps_rule("only its cook can write or alter a review", only_own_review)
    proved require kept_authors

    removed_openly = reviews.all_changes(before.reviews, (key, _, saved) => {
      if saved is not none or cook_id_of(key) == tx.user_id { return true }
      tx.role >= Role.admin.rank()
        and after.removed_from(recipe_id_of(key)) > before.removed_from(recipe_id_of(key))
    })

    kept_removals =
      tx.keeps_rule("only an admin removes another's review, and it's counted", removed_openly)
    proved require kept_removals

    is_counted = reviews.all_changes(before.reviews, (key, _, saved) => {
      saved is not none or counts_removals(before, after, tx, recipe_id_of(key))
    })

    kept_counted = tx.keeps_rule("each removal adds one to its recipe's count", is_counted)
    proved require kept_counted

    has_true_count = recipes.all_changes(before.recipes, (id, _, new_recipe) => {
      new_recipe is none or counts_removals(before, after, tx, id)
    })

    kept_count = tx.keeps_rule("only a removal moves a recipe's count", has_true_count)
    proved require kept_count

    not_own_recipe = reviews.all_changes(before.reviews, (key, _, saved) => {
      saved is none or recipes.get(recipe_id_of(key))?.editor_id != cook_id_of(key)
    })

    kept_impartial = tx.keeps_rule("nobody rates a recipe that they posted", not_own_recipe)
    proved require kept_impartial

    not_own_ingredients = reviews.all_changes(before.reviews, (key, _, saved) => {
      saved is none
        or recipes.get(recipe_id_of(key))?.ingredient_editor_ids.has(cook_id_of(key)) != true
    })

    kept_barred =
      tx.keeps_rule("nobody rates a recipe whose ingredients they changed", not_own_ingredients)
    proved require kept_barred

    not_retired = reviews.all_changes(before.reviews, (key, previous, _) => {
      previous is not none or recipes.get(recipe_id_of(key))?.is_retired == false
    })

    kept_retired = tx.keeps_rule("a retired recipe takes no new reviews", not_retired)
    proved require kept_retired

    within_limit = reviews.all_changes(before.reviews, (key, previous, _) => {
      previous is not none or after.count_held(recipe_id_of(key), cook_id_of(key)) <= max_reviews
    })

    kept_limit = tx.keeps_rule("a cook holds at most ten reviews of a recipe", within_limit)
    proved require kept_limit

    only_own_box = boxes.all_changes(before.boxes, (cook_id, _, box) => {
      cook_id == tx.user_id and (box is none or box?.owner == cook_id)
    })

    kept_boxes = tx.keeps_rule("only its cook can change a recipe box", only_own_box)
    proved require kept_boxes
  }

  fn invariants(before: State, after: State, edit checks: saved_state.Checks) {
    State { recipes, reviews, locks, .. } = after

    is_locked = reviews.all_changes(
      before.reviews,
      (key, _, saved) => saved is none or locks.has(recipe_id_of(key)),
    )
    kept_locked = checks.keeps_rule("a review locks its recipe", is_locked)
    proved require kept_locked

    makes_sense = reviews.all_changes(before.reviews, (key, _, saved) => {
      made = saved?.rating.changes else return true
      cooked = recipes.get(recipe_id_of(key)) else return false
      changes.fit(made, cooked.content.ingredients) and changes.are_compatible(made)
    })

    kept_sense = checks.keeps_rule("a review's changes fit its recipe and each other", makes_sense)
    proved require kept_sense

    ways_differ = reviews.all_changes(before.reviews, (key, _, saved) => {
      made = saved?.rating.changes else return true
      after.is_only_one_with(key, made)
    })

    kept_ways = checks.keeps_rule("a cook holds one review for each way", ways_differ)
    proved require kept_ways

    // At a start, a proof can't get from that rule to all of the rows, so this walks them.
    starts_valid = before.reviews.size() > 0 or after.has_different_ways()
    checks.guard_rule("no saved review repeats its cook's way", starts_valid)
    proved require if before.is_valid() and checks.have_passed() { after.is_valid() }
  }
}
