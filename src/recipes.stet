// One recipe and what its reviews show, as anyone may read them.
import server/backend { User }
import ../share/ratings { Rating }
import ../share/recipe { Content }
import ./access
import ./account
import ./findings { Findings }
import ./state { Recipe, State }

pub data RecipeLink { key id: Text, title: Text }
pub data StarCount { key stars: Int, cooks: Int }

// `spread` breaks down the headline rating, from five stars to one.
pub data RecipePage {
  id: Text,
  content: Content,
  photo_id: Text?,
  editor: Text,
  posted_at: Moment,
  method_revised_at: Moment?,
  original: RecipeLink?,
  versions: List<RecipeLink>,
  is_retired: Bool,
  is_locked: Bool,
  is_saved: Bool?,  // This is none for a visitor.
  may_edit: Bool,
  may_moderate: Bool,
  findings: Findings,
  spread: List<StarCount>,
  review_count: Int,
  removed_reviews: Int,
  my_rating: Rating?,
  review_refusal: Text?,
}

export query get(user: User?, db: State, id: Text) -> RecipePage by anyone {
  saved = access.recipe(db, id)
  reader_id = user?.id else ""
  my_rating = access.review_by(db, reader_id, id)?.rating
  all = access.ratings_of(db, id)
  RecipePage {
    id,
    content: saved.content,
    photo_id: saved.photo?.id,
    editor: account.name_of(db, saved.editor_id),
    posted_at: saved.posted_at,
    method_revised_at: saved.method_revised_at,
    original: access.original_of(db, saved).map(link_to),
    versions: access.versions_of(db, id).map(link_to),
    is_retired: saved.is_retired,
    is_locked: db.locks.has(id),
    is_saved: user.map(cook => access.saved_ids(db, cook).has(id)),
    may_edit: user is some(reader) and access.is_editor(reader),
    may_moderate: user is some(reader) and access.is_admin(reader),
    findings: findings.of(all),
    spread: spread_of(all),
    review_count: all.size,
    removed_reviews: saved.removed_reviews,
    my_rating,
    review_refusal: access.review_refusal(reader_id, saved, has_review: my_rating is not none),
  }
}

fn link_to(row: (Text, Recipe)) -> RecipeLink {
  RecipeLink { id: row.0, title: row.1.content.title }
}

fn spread_of(all: [Rating]) -> List<StarCount> {
  [5, 4, 3, 2, 1].map(stars => StarCount {
    stars,
    cooks: all.count(rating => rating.changes.is_empty() and rating.stars == stars),
  })
}
