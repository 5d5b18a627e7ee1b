// Anyone can join and reviews are public, so an admin has to be able to remove spam and abuse. The
// recipe then says how many have been removed, so that its rating can't be quietly groomed.
import calls { Seen }
import server/backend { Staff, Tx }
import ./access
import ./reviews { ShownReview }
import ./roles
import ./state { ReviewKey, State }

export mutation remove_review(
  _: Staff,
  edit db: State,
  edit tx: Tx,
  recipe_id: Text,
  seen: Seen<ShownReview>,
) {
  spec chosen = (recipe_id, seen.value.cook_id, seen.value.id)
  claim if succeeds {
    db.reviews.row(chosen) is none and db.reviews.differs_only_at(old db.reviews, chosen)
  }

  roles.check_at_least(tx.role, :admin)
  key: ReviewKey = (recipe_id, seen.value.cook_id, seen.value.id)
  saved = access.review(db, key) else return
  seen.check_unchanged(reviews.shown(db, key, saved))
  var reviewed = access.recipe(db, recipe_id)
  reviewed.removed_reviews += 1
  db.recipes.put(recipe_id, reviewed)
  db.reviews.remove(key)
}
