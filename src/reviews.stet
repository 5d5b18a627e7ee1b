// Reading a recipe's reviews, in groups that follow how they're counted, or by one of their
// changes.
import calls
import ../share/changes { Change }
import ../share/ratings { Group, Rating, SignedRating, Stars, Tally }
import ./access
import ./account
import ./findings
import ./paging { Paged }
import ./spread { StarCount }
import ./state { Review, ReviewKey, State, cook_id_of, review_id_of }

// The id only tells a review from its cook's others of that recipe.
pub data ShownReview {
  id: Text,
  cook_id: Text,
  cook: Text,
  rating: Rating,
  comment: Text,
  written_at: Moment,
}

// A review with one change comes with its cook's as-written stars. Those belong to another review,
// so they aren't part of what an admin decides on when they remove this one.
pub data ListedReview { shown: ShownReview, as_written_stars: Stars? }

// `counts` has the size of each group, in the order of `Group.all`.
pub data ReviewList { counts: List<Int>, page: Paged<ListedReview> }

// The reviews that have a change. One that has others too is no evidence for this one, so it's
// listed, but left out of `tally` and `spread`. All of the figures cover every page.
pub data ChangeList {
  change: Change,
  tally: Tally,
  spread: List<StarCount>,
  uncounted_reviews: Int,
  page: Paged<ListedReview>,
}

const page_size = 10

// Gives the newest first.
export query list(db: State, recipe_id: Text, group: Group, page: Int) -> ReviewList by anyone {
  claim succeeds and are_group_sizes(result.counts, db.saved_ratings(recipe_id))
  claim succeeds and every item in result.page.items {
    item.shown.rating.group() == group and shows_saved_review(item.shown, db, recipe_id)
  }

  claim succeeds and every item in result.page.items {
    if group == :one_change {
      are_stars_as_written(item.as_written_stars, db, recipe_id, item.shown.cook_id)
    }
  }

  all = access.reviews_of(db, recipe_id).map(((key, saved)) => shown(db, key, saved))
  prove every item in all { shows_saved_review(item, db, recipe_id) }
  prove all.map(it => it.rating.signed(it.cook_id)) == db.saved_ratings(recipe_id)
  in_group = newest_first(all.filter(it => it.rating.group() == group))
  ReviewList { counts: group_sizes(all), page: listed_page(db, recipe_id, in_group, page) }
}

// `change_id` is from `Change.id`. Gives the newest first, or none if no review has the change.
export query with_change(
  db: State,
  recipe_id: Text,
  change_id: Text,
  page: Int,
) -> ChangeList? by anyone {
  spec rated = db.saved_ratings(recipe_id)
  claim succeeds == (Change.from_id(change_id) is not none)
  claim if succeeds and Change.from_id(change_id) is some(named) {
    is_spelling_of(result?.change, named, rated)
  }

  // Anyone can make up an address, so only a review can give the page a change to name.
  claim if succeeds and result is some(found) { rated.any(it => it.changes.has(found.change)) }
  claim if succeeds and result is some(found) { shows_figures(found, rated) }

  // Every page is cut from the same list, so no review is on two of them, or on none.
  claim if succeeds and result is some(found) {
    whole = all_with(db, recipe_id, found.change)
    are_all_with(whole, db, recipe_id, found.change) and is_page_of(found.page, whole, page)
  }

  claim if succeeds and result is some(found) {
    every item in found.page.items {
      shows_saved_review(item.shown, db, recipe_id)
        and item.shown.rating.changes.has(found.change)
        and has_stars_as_written(item, db, recipe_id)
    }
  }

  asked = Change.from_id(change_id) else fail calls.not_found("That link doesn't name a change.")
  all = access.ratings_of(db, recipe_id)
  change = try saved_spelling(asked, all)
  trial = findings.of(all).trials.first_where(it => it.change == change)
  tally = trial?.tally else findings.nobody
  prove findings.is_tally_of(tally, all.filter(it => findings.made_only(it, change)))
  proof each_is_counted_or_not(all, change)
  ChangeList {
    change,
    tally,
    spread: spread.of(all, [change]),
    uncounted_reviews: all.count(it => it.changes.size > 1 and it.changes.has(change)),
    page: listed_page(db, recipe_id, all_with(db, recipe_id, change), page),
  }
}

spec fn shows_figures(shown: ChangeList, all: [SignedRating]) -> Bool {
  findings.is_tally_of(shown.tally, all.filter(it => findings.made_only(it, shown.change)))
    and spread.is_spread(shown.spread, all, [shown.change])
    and spread.adds_up_to(shown.spread, shown.tally)
    and shown.tally.cooks + shown.uncounted_reviews == all.count(it => it.changes.has(shown.change))
}

proof fn each_is_counted_or_not(all: [SignedRating], change: Change) {
  claim all.count(it => it.changes.has(change))
    == all.count(it => findings.made_only(it, change))
      + all.count(it => it.changes.size > 1 and it.changes.has(change))

  if all.size > 0 { each_is_counted_or_not(all[..all.size - 1], change) }
}

// These are the recipe's saved reviews that have the change, once each and newest first.
spec fn are_all_with(items: [ShownReview], db: State, recipe_id: Str, change: Change) -> Bool {
  are_right = every item in items {
    shows_saved_review(item, db, recipe_id) and item.rating.changes.has(change)
  }

  are_complete = every (key, saved) in db.saved_reviews(recipe_id) {
    if saved.rating.changes.has(change) {
      any item in items {
        item.cook_id == cook_id_of(key) and item.id == review_id_of(key)
      }
    }
  }

  are_in_order = every at in 1..items.size { items[at - 1].written_at >= items[at].written_at }
  are_right and are_complete and are_different(items) and are_in_order
}

spec fn are_different(items: [ShownReview]) -> Bool {
  items.all_distinct(it => (it.cook_id, it.id))
}

spec fn is_page_of(page: Paged<ListedReview>, whole: [ShownReview], wanted: Int) -> Bool {
  start = (page.number - 1) * 10
  page.last == max(1, (whole.size + 9) / 10)
    and page.number == max(1, min(wanted, page.last))
    and page.items.size == min(10, whole.size - start)
    and every at in 0..page.items.size { page.items[at].shown == whole[start + at] }
}

spec fn has_stars_as_written(item: ListedReview, db: State, recipe_id: Str) -> Bool {
  if item.shown.rating.changes.size == 1 {
    are_stars_as_written(item.as_written_stars, db, recipe_id, item.shown.cook_id)
  } else {
    item.as_written_stars is none
  }
}

// It's none only if no review has the change, in any spelling.
spec fn is_spelling_of(change: Change?, asked: Change, all: [SignedRating]) -> Bool {
  if all.any(rating => rating.changes.has(asked)) { return change == asked }
  match change {
    some(saved) => saved.is_same_as(asked)
    none => every rating in all {
      every made in rating.changes { not made.is_same_as(asked) }
    }
  }
}

// A change may have been respelled since its link was shared. The exact spelling comes first, since
// an earlier release may have saved two, and each has its own row in the table.
fn saved_spelling(asked: Change, all: [SignedRating]) -> Change? {
  claim is_spelling_of(result, asked, all)
  claim if result is some(saved) { all.any(it => it.changes.has(saved)) }

  if all.any(rating => rating.changes.has(asked)) { return asked }
  key = asked.key()
  for rating in all {
    if rating.changes.first_where(it => it.key() == key) is some(same) { return same }
  }

  none
}

fn all_with(db: State, recipe_id: Str, change: Change) -> List<ShownReview> {
  claim are_all_with(result, db, recipe_id, change)

  rows = access.reviews_of(db, recipe_id).filter(((_, saved)) => saved.rating.changes.has(change))
  prove db.are_reviews_of(recipe_id, rows)
  prove rows.all_distinct(((key, _)) => key)
  found = rows.map(((key, saved)) => shown(db, key, saved))
  prove every item in found {
    shows_saved_review(item, db, recipe_id) and item.rating.changes.has(change)
  }

  prove are_different(found)
  newest_first(found)
}

fn newest_first(items: [ShownReview]) -> List<ShownReview> {
  claim is_permutation(result, items) and are_different(result) == are_different(items)
  claim every at in 1..result.size { result[at - 1].written_at >= result[at].written_at }

  items.sorted_by(it => it.written_at).reversed()
}

fn listed_page(db: State, recipe_id: Str, all: [ShownReview], page: Int) -> Paged<ListedReview> {
  claim is_page_of(result, all, page)
  claim every item in result.items {
    all.has(item.shown) and has_stars_as_written(item, db, recipe_id)
  }

  Paged { items, number, last } = paging.page_of(all, page, page_size)
  listed = items.map(it => ListedReview {
    shown: it,
    as_written_stars: if it.rating.group() == :one_change {
      saved_stars_as_written(db, recipe_id, it.cook_id)
    } else {
      none
    },
  })

  Paged { items: listed, number, last }
}

fn saved_stars_as_written(db: State, recipe_id: Str, cook_id: Str) -> Stars? {
  claim are_stars_as_written(result, db, recipe_id, cook_id)

  held = db.held(recipe_id, cook_id)
  (_, as_written) = try held.first_where(((_, saved)) => saved.rating.changes.is_empty())
  as_written.rating.stars
}

// These are the stars of the cook's as-written review, and are none only if there isn't one.
spec fn are_stars_as_written(stars: Stars?, db: State, recipe_id: Str, cook_id: Str) -> Bool {
  match stars {
    some(given) => any id: Text {
      db.reviews.row((recipe_id, cook_id, id)) is some(saved)
        and saved.rating.changes.size == 0
        and saved.rating.stars == given
    }
    none => every id: Text {
      db.reviews.row((recipe_id, cook_id, id))?.rating.changes.size != 0
    }
  }
}

fn group_sizes(all: [ShownReview]) -> List<Int> {
  claim are_group_sizes(result, all.map(it => it.rating.signed(it.cook_id)))

  Group.all.map(counted => all.count(it => it.rating.group() == counted))
}

spec fn are_group_sizes(counts: [Int], all: [SignedRating]) -> Bool {
  counts.size == 3
    and counts[0] == all.count(rating => rating.changes.size == 0)
    and counts[1] == all.count(rating => rating.changes.size == 1)
    and counts[2] == all.count(rating => rating.changes.size > 1)
    and every headline: Tally {
      if findings.is_headline(headline, all) { counts[0] == headline.cooks }
    }
}

pub spec fn shows_saved_review(item: ShownReview, db: State, recipe_id: Str) -> Bool {
  saved = db.reviews.row((recipe_id, item.cook_id, item.id)) else return false
  item.rating == saved.rating
    and item.comment == saved.comment
    and item.written_at == saved.written_at
    and item.cook == (db.names.row(item.cook_id) else "")
}

pub fn shown(db: State, key: ReviewKey, saved: Review) -> ShownReview {
  ShownReview {
    id: review_id_of(key),
    cook_id: cook_id_of(key),
    cook: account.name_of(db, cook_id_of(key)),
    rating: saved.rating,
    comment: saved.comment,
    written_at: saved.written_at,
  }
}
