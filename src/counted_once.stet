// Proves that what src/findings.stet counts as reviews are different cooks, since the store lets a
// cook hold just one review for each way. Nothing calls this code.
import ../share/changes { Change }
import ../share/ratings { SignedRating }
import ./findings { made_only, own_stars }
import ./state { State }

pub proof fn each_cook_counts_once(db: State, recipe_id: Str, cook_id: Str, change: Change) {
  require db.is_valid()

  spec all = db.saved_ratings(recipe_id)
  claim all.count(it => it.cook_id == cook_id and it.changes.size == 0) <= 1
  claim all.count(it => it.cook_id == cook_id and made_only(it, change)) <= 1

  // So there's no doubt about which stars their changes are set against.
  claim every rating in all {
    if rating.changes.size == 0 { own_stars(all, rating.cook_id) == rating.stars }
  }

  saved_ways_differ(db, recipe_id)
  at_most_one(all, it => it.cook_id == cook_id and it.changes.size == 0)
  at_most_one(all, it => it.cook_id == cook_id and made_only(it, change))
}

proof fn saved_ways_differ(db: State, recipe_id: Str) {
  require db.is_valid()

  spec all = db.saved_ratings(recipe_id)
  claim every j in 0..all.size {
    every i in 0..j {
      all[i].cook_id != all[j].cook_id or not changes.are_same_set(all[i].changes, all[j].changes)
    }
  }

  spec rows = db.saved_reviews(recipe_id)
  prove db.are_reviews_of(recipe_id, rows)
  prove rows.all_distinct(((key, _)) => key)
}

proof fn at_most_one(all: [SignedRating], is_counted: fn(SignedRating) -> Bool) {
  require every j in 0..all.size {
    every i in 0..j { not (is_counted(all[i]) and is_counted(all[j])) }
  }

  claim all.count(is_counted) <= 1

  if all.size > 0 { at_most_one(all[..all.size - 1], is_counted) }
}
