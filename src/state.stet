// What the server saves, and what's true of all its rows. Rows are held in memory, and each change
// is synced to a log on disk before the reply is sent. src/rules.stet says how they may change.
import server/backend_uploads { SavedFile }
import server/members
import server/private_rows { Private }
import server/saved_state
import server/store
import ../share/changes
import ../share/ratings { Rating, SignedRating }
import ../share/recipe { Content }
import ../share/review { Comment }
import ./roles { Role }
import ./rules

// A form shows the message that follows each `where`.
pub type UserName = Text
  where not it.is_blank() and it.char_count() <= 100, "Enter a name of up to 100 characters."

// Each photo has its own id, so that a page can tell when one has been replaced.
pub data Photo { id: Text, file: SavedFile }

pub data Recipe {
  content: Content,
  editor_id: Text,
  posted_at: Moment,
  photo: Photo? = none,
  is_retired: Bool = false,
  removed_reviews: Int = 0,  // how many an admin has removed
  based_on: Text? = none,    // the id of the recipe that this is a new version of

  // When each part that could change the dish was last edited, if that was after a review.
  title_revised_at: Moment? = none,
  summary_revised_at: Moment? = none,
  servings_revised_at: Moment? = none,
  method_revised_at: Moment? = none,

  // Everyone who has saved a change to the ingredients, and so may never review this recipe.
  ingredient_editor_ids: List<Text> = [],
}

pub data RecipeIndexes { based_on: store.Index<Text> }

pub RecipeIndexes is store.Indexes<Text, Recipe> {
  fn add_keys(edit self, _id: Text, saved: Recipe) {
    if saved.based_on is some(original) { @based_on.add(original) }
  }
}

pub data Review { rating: Rating, comment: Comment, written_at: Moment }

// How many reviews a cook may hold of one recipe.
pub const max_reviews = 10

// A recipe's id, a cook's, and then the review's own, which sorts after that cook's earlier ones.
// It's a tuple because the store can't walk a record's keys by their first parts. Functions take
// the ids in this order too.
pub type ReviewKey = (Text, Text, Text)

pub fn recipe_id_of(key: ReviewKey) -> Str { key.0 }
pub fn cook_id_of(key: ReviewKey) -> Str { key.1 }
pub fn review_id_of(key: ReviewKey) -> Str { key.2 }

// A cook used to have just one review of a recipe, so it had no id.
fn with_review_id(key: (Text, Text)) -> ReviewKey? { (key.0, key.1, "0") }

pub data ReviewIndexes { cook: store.Index<Text> }

pub ReviewIndexes is store.Indexes<ReviewKey, Review> {
  fn add_keys(edit self, key: ReviewKey, _review: Review) { @cook.add(cook_id_of(key)) }
}

// The recipes that a cook has saved, in that order. Nobody else may see which.
pub data RecipeBox { recipe_ids: List<Text> }

pub type State {
  // By user id. Show these to others, and not email addresses.
  pub names: store.Table<Text, UserName> = store.Table(),
  pub recipes: store.Table<Text, Recipe, store.InMemory, RecipeIndexes> = store.Table(),  // by id
  pub reviews: store.Table<ReviewKey, Review, store.InMemory, ReviewIndexes> = store.Table(),
  pub boxes: store.Table<Text, Private<RecipeBox>> = store.Table(),  // by user id

  // When each recipe was first reviewed, by its id. A lock outlasts the review that made it.
  pub locks: store.Table<Text, Moment> = store.Table(),
}

pub State is store.Tables { reviews as store.key_version(2, by: with_review_id) }

// Saves the caller's review, and locks the recipe if this is its first.
pub fn State.put_review(
  edit self,
  tx: saved_state.Tx,
  recipe_id: Str,
  id: Str,
  take saved: Review,
) {
  @reviews.put((recipe_id, tx.user_id, id), saved)
  if not @locks.has(recipe_id) { @locks.insert(recipe_id, tx.now) }
}

// What the claims mean by a recipe's reviews. This looks through the whole table, so it doesn't
// depend on how src/access.stet finds them.
pub spec fn State.saved_reviews(self, recipe_id: Str) -> [(ReviewKey, Review)] {
  @reviews.entries().filter(((key, _)) => recipe_id_of(key) == recipe_id)
}

pub spec fn State.saved_ratings(self, recipe_id: Str) -> [SignedRating] {
  @saved_reviews(recipe_id).map(((key, saved)) => saved.rating.signed(cook_id_of(key)))
}

// Each of these rows is one of that recipe's, just as it's saved.
pub spec fn State.are_reviews_of(self, recipe_id: Str, rows: [(ReviewKey, Review)]) -> Bool {
  every (key, saved) in rows {
    recipe_id_of(key) == recipe_id and identical(@reviews.row(key), some(saved))
  }
}

// One cook's reviews of one recipe, with the oldest first.
pub fn State.held(self, recipe_id: Str, cook_id: Str) -> List<(ReviewKey, Review)> {
  claim @are_reviews_of(recipe_id, result)
  claim every (key, _) in result { cook_id_of(key) == cook_id }

  claim every key: ReviewKey {
    if recipe_id_of(key) == recipe_id
        and cook_id_of(key) == cook_id
        and @reviews.row(key) is not none {
      any (found, _) in result { found == key }
    }
  }

  @reviews.all().under((recipe_id, cook_id)).to_list()
}

// How many reviews of this recipe the cook holds.
pub fn State.count_held(self, recipe_id: Str, cook_id: Str) -> Int {
  @reviews.count_under((recipe_id, cook_id))
}

// Whether none of that cook's other reviews of the recipe has just these changes.
fn State.is_only_one_with(self, key: ReviewKey, made: [changes.Change]) -> Bool {
  claim result == @is_way_free(key, made)

  @held(recipe_id_of(key), cook_id_of(key))
    .all(((other, saved)) => other == key or not changes.are_same(made, saved.rating.changes))
}

pub spec fn State.is_way_free(self, key: ReviewKey, made: [changes.Change]) -> Bool {
  every other: ReviewKey {
    if recipe_id_of(other) == recipe_id_of(key)
        and cook_id_of(other) == cook_id_of(key)
        and review_id_of(other) != review_id_of(key)
        and @reviews.row(other) is some(saved) {
      not changes.are_same_set(made, saved.rating.changes)
    }
  }
}

// No cook has two reviews of one recipe with the same changes. `invariants` shows that this is true
// at a start and after every change.
pub spec fn State.is_valid(self) -> Bool {
  every key: ReviewKey {
    if @reviews.row(key) is some(saved) { @is_way_free(key, saved.rating.changes) }
  }
}

fn State.has_different_ways(self) -> Bool {
  claim if result { @is_valid() }

  for (key, saved) in @reviews.all().to_list() {
    if not @is_only_one_with(key, saved.rating.changes) { return false }
  }

  true
}

pub proof fn new_state_is_valid() { claim State {}.is_valid() }

pub const database = saved_state.Database<State>.new()

// Users sign in with an email address that they've shown is theirs. Their session is in a cookie.
pub const store_options: saved_state.Options = saved_state.Options {
  members: members.Options {
    token_transport: :cookie,
    names: :confirmed_emails,
    // So that an admin who leaves can be removed by another. Any admin can then demote or disable
    // the rest.
    top_role: Role.admin.rank(),
  },
}

pub State is saved_state.Stored {
  keeps_members = true
  keeps_jobs = true
  keeps_files = true
  staff_role = Role.editor.rank()  // The lowest rank for an export that takes `Staff`.

  // This runs after every change, whichever mutation, job or sign-up made it. If a rule is broken,
  // nothing is saved.
  fn rules(before: State, after: State, edit tx: saved_state.Tx) {
    // A new table won't compile until it's listed here, as a reminder to give it rules.
    State { names: _, recipes: _, reviews: _, boxes, locks: _ } = after
    rules.protect_names(before, after, edit tx)
    rules.protect_recipes(before, after, edit tx)
    rules.protect_what_was_rated(before, after, edit tx)
    rules.protect_impartiality(before, after, edit tx)
    rules.protect_reviews(before, after, edit tx)
    rules.protect_removals(before, after, edit tx)

    only_own_box = boxes.all_changes(before.boxes, (cook_id, _, box) => {
      cook_id == tx.user_id and (box is none or box?.owner == cook_id)
    })

    // This one stays here, since the groups' `proved require` lines are only passed on to the
    // mutations by a function that has one of its own.
    kept_boxes = tx.keeps_rule("only its cook can change a recipe box", only_own_box)
    proved require kept_boxes
  }

  fn invariants(before: State, after: State, edit checks: saved_state.Checks) {
    State { recipes, reviews, locks, .. } = after

    is_locked = reviews.all_changes(
      before.reviews,
      (key, _, saved) => saved is none or locks.has(recipe_id_of(key)),
    )
    kept_locked = checks.keeps_rule("a review locks its recipe", is_locked)
    proved require kept_locked

    makes_sense = reviews.all_changes(before.reviews, (key, _, saved) => {
      made = saved?.rating.changes else return true
      cooked = recipes.get(recipe_id_of(key)) else return false
      changes.fit(made, cooked.content.ingredients) and changes.are_compatible(made)
    })

    kept_sense = checks.keeps_rule("a review's changes fit its recipe and each other", makes_sense)
    proved require kept_sense

    ways_differ = reviews.all_changes(before.reviews, (key, _, saved) => {
      made = saved?.rating.changes else return true
      after.is_only_one_with(key, made)
    })

    kept_ways = checks.keeps_rule("a cook holds one review for each way", ways_differ)
    proved require kept_ways

    // At a start, a proof can't get from that rule to all of the rows, so this walks them.
    starts_valid = before.reviews.size() > 0 or after.has_different_ways()
    checks.guard_rule("no saved review repeats its cook's way", starts_valid)
    proved require if before.is_valid() and checks.have_passed() { after.is_valid() }
  }
}
