// Reading a recipe's reviews, in groups that follow how they're counted.
import ../share/ratings { Group, Rating }
import ./access
import ./account
import ./paging { Paged }
import ./state { Review, State }

pub data ShownReview {
  key cook_id: Text,
  cook: Text,
  rating: Rating,
  comment: Text,
  written_at: Moment,
}

// `counts` has the size of each group, in the order of `Group.all`.
pub data ReviewList { counts: List<Int>, page: Paged<ShownReview> }

const page_size = 10

// Gives the newest first.
export query list(db: State, recipe_id: Text, group: Group, page: Int) -> ReviewList by anyone {
  all = access.reviews_of(db, recipe_id).map(((cook_id, saved)) => shown(db, cook_id, saved))
  in_group = all.filter(it => it.rating.group() == group).sorted_by(it => it.written_at).reversed()
  ReviewList {
    counts: Group.all.map(counted => all.count(it => it.rating.group() == counted)),
    page: paging.page_of(in_group, page, page_size),
  }
}

pub fn shown(db: State, cook_id: Str, saved: Review) -> ShownReview {
  ShownReview {
    cook_id,
    cook: account.name_of(db, cook_id),
    rating: saved.rating,
    comment: saved.comment,
    written_at: saved.written_at,
  }
}
