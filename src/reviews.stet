// Reading a recipe's reviews, in groups that follow how they're counted.
import ../share/ratings { Group, Rating, SignedRating, Tally }
import ./access
import ./account
import ./findings
import ./paging { Paged }
import ./state { Review, ReviewKey, State }

// The id only tells a review from its cook's others of that recipe.
pub data ShownReview {
  id: Text,
  cook_id: Text,
  cook: Text,
  rating: Rating,
  comment: Text,
  written_at: Moment,
}

// `counts` has the size of each group, in the order of `Group.all`.
pub data ReviewList { counts: List<Int>, page: Paged<ShownReview> }

const page_size = 10

// Gives the newest first.
export query list(db: State, recipe_id: Text, group: Group, page: Int) -> ReviewList by anyone {
  claim succeeds and are_group_sizes(result.counts, db.saved_ratings(recipe_id))
  claim succeeds and every item in result.page.items {
    item.rating.group() == group and is_saved(item, db, recipe_id)
  }

  all = access.reviews_of(db, recipe_id).map(((key, saved)) => shown(db, key, saved))
  prove every item in all { is_saved(item, db, recipe_id) }
  prove all.map(it => it.rating.signed(it.cook_id)) == db.saved_ratings(recipe_id)
  in_group = all.filter(it => it.rating.group() == group).sorted_by(it => it.written_at).reversed()
  ReviewList { counts: group_sizes(all), page: paging.page_of(in_group, page, page_size) }
}

fn group_sizes(all: [ShownReview]) -> List<Int> {
  claim are_group_sizes(result, all.map(it => it.rating.signed(it.cook_id)))

  Group.all.map(counted => all.count(it => it.rating.group() == counted))
}

spec fn are_group_sizes(counts: [Int], all: [SignedRating]) -> Bool {
  counts.size == 3
    and counts[0] == all.count(rating => rating.changes.size == 0)
    and counts[1] == all.count(rating => rating.changes.size == 1)
    and counts[2] == all.count(rating => rating.changes.size > 1)
    and every headline: Tally {
      if findings.is_headline(headline, all) { counts[0] == headline.cooks }
    }
}

pub spec fn is_saved(item: ShownReview, db: State, recipe_id: Str) -> Bool {
  saved = db.reviews.row((recipe_id, item.cook_id, item.id)) else return false
  item.rating == saved.rating
    and item.comment == saved.comment
    and item.cook == (db.names.row(item.cook_id) else "")
}

pub fn shown(db: State, key: ReviewKey, saved: Review) -> ShownReview {
  ShownReview {
    id: key.2,
    cook_id: key.1,
    cook: account.name_of(db, key.1),
    rating: saved.rating,
    comment: saved.comment,
    written_at: saved.written_at,
  }
}
