// One recipe and what its reviews show, as anyone may read them.
import server/backend { User }
import ../share/ratings { SignedRating }
import ../share/recipe { Content }
import ./access
import ./account
import ./findings { Findings }
import ./reviews { ShownReview }
import ./spread { StarCount }
import ./state { Recipe, State }
import ./suggestions { Suggestion }

pub data RecipeLink { key id: Text, title: Text }

// `spread` breaks down the headline rating, from five stars to one.
pub data RecipePage {
  id: Text,
  content: Content,
  photo_id: Text?,
  editor: Text,
  posted_at: Moment,
  title_revised_at: Moment?,
  summary_revised_at: Moment?,
  servings_revised_at: Moment?,
  method_revised_at: Moment?,
  original: RecipeLink?,
  versions: List<RecipeLink>,
  is_retired: Bool,
  is_locked: Bool,
  is_saved: Bool?,  // This is none for a visitor.
  may_edit: Bool,
  may_moderate: Bool,
  findings: Findings,
  spread: List<StarCount>,
  review_count: Int,
  uncounted_cooks: Int,  // those who have reviewed it, but not as written
  removed_reviews: Int,
  my_reviews: List<ShownReview>,  // The newest comes first.
  review_refusal: Text?,          // why the reader can't add one
  suggestion: Suggestion?,
}

export query get(user: User?, db: State, id: Text) -> RecipePage by anyone {
  spec rated = db.saved_ratings(id)
  claim succeeds == (db.recipes.row(id) is not none)
  claim if succeeds { shows_ratings(result, rated) }
  claim if succeeds and db.recipes.row(id) is some(row) {
    result.id == id and shows_recipe(result, row)
  }

  claim if succeeds { result.is_locked == (db.locks.row(id) is not none) }
  claim if succeeds and user is some(cook) { are_own(result.my_reviews, db, id, cook.id) }

  saved = access.recipe(db, id)
  reader_id = user?.id else ""
  mine = db.held(id, reader_id).map(((key, row)) => reviews.shown(db, key, row))
  all = access.ratings_of(db, id)
  found = findings.of(all)
  refusal = access.review_refusal(saved, reader_id, is_new: true)
    else access.limit_refusal(db, id, reader_id)
  suggestion = if refusal is none {
    suggestions.next(mine.map(it => it.rating), found.trials)
  } else {
    none
  }

  RecipePage {
    id,
    content: saved.content,
    photo_id: saved.photo?.id,
    editor: account.name_of(db, saved.editor_id),
    posted_at: saved.posted_at,
    title_revised_at: saved.title_revised_at,
    summary_revised_at: saved.summary_revised_at,
    servings_revised_at: saved.servings_revised_at,
    method_revised_at: saved.method_revised_at,
    original: access.original_of(db, saved).map(link_to),
    versions: access.versions_of(db, id).map(link_to),
    is_retired: saved.is_retired,
    is_locked: db.locks.has(id),
    is_saved: user.map(cook => access.saved_ids(db, cook).has(id)),
    may_edit: user is some(reader) and access.is_editor(reader),
    may_moderate: user is some(reader) and access.is_admin(reader),
    findings: found,
    spread: spread.of(all, []),
    review_count: all.size,
    uncounted_cooks: uncounted_cooks(all).size,
    removed_reviews: saved.removed_reviews,
    my_reviews: mine.reversed(),
    review_refusal: refusal,
    suggestion,
  }
}

spec fn shows_ratings(page: RecipePage, all: [SignedRating]) -> Bool {
  found = page.findings
  findings.is_headline(found.headline, all)
    and findings.are_trials(found.trials, all, found.headline)
    and findings.are_in_order(found.trials)
    and spread.is_spread(page.spread, all, [])
    and spread.adds_up_to(page.spread, found.headline)
    and page.review_count == all.size
    and any cook_ids: Set<Text> {
      are_uncounted(cook_ids, all) and page.uncounted_cooks == cook_ids.size
    }
}

// A cook is shown all of their reviews of the recipe, and no others.
spec fn are_own(listed: [ShownReview], db: State, recipe_id: Str, cook_id: Str) -> Bool {
  are_theirs = every item in listed {
    item.cook_id == cook_id and reviews.shows_saved_review(item, db, recipe_id)
  }

  are_theirs and every id: Text {
    if db.reviews.row((recipe_id, cook_id, id)) is not none {
      any item in listed { item.id == id }
    }
  }
}

// Readers are told of the removals and revisions that could have affected the ratings.
spec fn shows_recipe(page: RecipePage, saved: Recipe) -> Bool {
  page.content == saved.content
    and page.removed_reviews == saved.removed_reviews
    and page.title_revised_at == saved.title_revised_at
    and page.summary_revised_at == saved.summary_revised_at
    and page.servings_revised_at == saved.servings_revised_at
    and page.method_revised_at == saved.method_revised_at
}

spec fn are_uncounted(cook_ids: Set<Text>, all: [SignedRating]) -> Bool {
  every id: Text {
    has_reviewed = any rating in all { rating.cook_id == id }
    is_in_headline = any rating in all { rating.cook_id == id and rating.changes.size == 0 }
    cook_ids.has(id) == (has_reviewed and not is_in_headline)
  }
}

fn uncounted_cooks(all: [SignedRating]) -> Set<Text> {
  claim are_uncounted(result, all)

  as_written = findings.as_written_stars(all)
  var cook_ids = Set<Text>()
  for rating in all {
    if not as_written.has(rating.cook_id) { _ = cook_ids.add(rating.cook_id) }
  }

  cook_ids
}

fn link_to(row: (Text, Recipe)) -> RecipeLink {
  (id, saved) = row
  RecipeLink { id, title: saved.content.title }
}
