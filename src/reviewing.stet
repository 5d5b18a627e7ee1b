// Writing, editing and withdrawing one's own review.
import calls { Edit, Seen }
import server/backend { Tx, User }
import ../share/changes { Change }
import ../share/ratings { Rating }
import ../share/recipe { Ingredient }
import ../share/review { Entry, SomeChanges }
import ./access
import ./reported_changes
import ./state { Review, State }

// `earlier` has the changes that other cooks have reported, the commonest first.
pub data Sheet {
  recipe_id: Text,
  title: Text,
  ingredients: List<Ingredient>,
  earlier: List<Change>,
  mine: Entry?,
}

export query sheet(user: User, db: State, recipe_id: Text) -> Sheet {
  cooked = access.recipe_to_review(db, user.id, recipe_id)
  Sheet {
    recipe_id,
    title: cooked.content.title,
    ingredients: cooked.content.ingredients,
    earlier: changes_by_others(db, user.id, recipe_id),
    mine: access.review_by(db, user.id, recipe_id).map(entry_of),
  }
}

// Until the first review is in, the editor may change the ingredients while this one is being
// written. `seen` keeps it from being counted for a list that its cook never saw.
export mutation add(
  _: User,
  edit db: State,
  edit tx: Tx,
  recipe_id: Text,
  seen: Seen<List<Ingredient>>,
  entry: Entry,
) {
  cooked = access.recipe_to_review(db, tx.user_id, recipe_id)
  if access.review_by(db, tx.user_id, recipe_id) is not none {
    fail calls.invalid("You've already reviewed this recipe. You can edit that review instead.")
  }

  seen.check_unchanged(
    cooked.content.ingredients,
    message: "The editor has just changed the ingredients. Check them against what you cooked.",
  )
  rating =
    rating_of(entry, cooked.content.ingredients, changes_by_others(db, tx.user_id, recipe_id))
  db.put_review(tx, recipe_id, Review { rating, comment: entry.comment, written_at: tx.now })
}

export mutation update(
  _: User,
  edit db: State,
  edit tx: Tx,
  recipe_id: Text,
  change: Edit<Entry>,
) -> Entry {
  cooked = access.recipe_to_review(db, tx.user_id, recipe_id)
  saved = access.review_by(db, tx.user_id, recipe_id)
    else fail calls.not_found("You have no review of this recipe to edit.")
  entry = change.over(entry_of(saved))
  rating =
    rating_of(entry, cooked.content.ingredients, changes_by_others(db, tx.user_id, recipe_id))
  edited = Review { ..saved, rating, comment: entry.comment }
  db.put_review(tx, recipe_id, edited)
  entry_of(edited)
}

export mutation withdraw(_: User, edit db: State, edit tx: Tx, recipe_id: Text, seen: Seen<Entry>) {
  saved = access.review_by(db, tx.user_id, recipe_id) else return
  seen.check_unchanged(entry_of(saved))
  db.reviews.remove((recipe_id, tx.user_id))
}

fn rating_of(entry: Entry, ingredients: [Ingredient], earlier: [Change]) -> Rating {
  // A review is saved with the cook's stars, and with as many changes as they reported.
  claim if succeeds { result.stars == entry.stars }
  claim if succeeds { result.changes.is_empty() == (entry.cooking is :as_written) }
  claim if succeeds and entry.cooking is :changed(made) { result.changes.size == made.size }

  Rating {
    stars: entry.stars,
    changes: reported_changes.accept(entry.cooking.changes(), ingredients, earlier),
  }
}

fn entry_of(saved: Review) -> Entry {
  Entry {
    stars: saved.rating.stars,
    cooking: if SomeChanges.of(saved.rating.changes) is some(made) {
      :changed(made)
    } else {
      :as_written
    },
    comment: saved.comment,
  }
}

fn changes_by_others(db: State, cook_id: Str, recipe_id: Str) -> List<Change> {
  var counts = Map<Change, Int>()
  for (author_id, saved) in access.reviews_of(db, recipe_id) {
    if author_id == cook_id { continue }
    for change in saved.rating.changes { counts.get_or_insert(change, 0) += 1 }
  }

  counts.keys().sorted_by(change => -(counts.get(change) else 0))
}
