// Writing, editing and withdrawing one's own review.
import calls { Edit, Seen }
import server/backend { Tx, User }
import ../share/changes { Change }
import ../share/ratings { Rating }
import ../share/recipe { Ingredient }
import ../share/review { Entry, NewReview, SomeChanges }
import ./access
import ./reported_changes
import ./state { Review, ReviewKey, State, cook_id_of, recipe_id_of }

// `earlier` has the changes in every other review, with the one that the most cooks made first.
pub data Sheet {
  recipe_id: Text,
  title: Text,
  ingredients: List<Ingredient>,
  method: Text,
  earlier: List<Change>,
  mine: Entry?,
}

// With no `review_id`, this is the sheet for a new review.
export query sheet(user: User, db: State, recipe_id: Text, review_id: Text? = none) -> Sheet {
  claim if succeeds {
    result.mine == match review_id {
      some(id) => db.reviews.row((recipe_id, user.id, id)).map(entry_of)
      none => none
    }
  }

  cooked = access.recipe_to_review(db, recipe_id, user.id, is_new: review_id is none)
  saved = review_id.map(id => access.review_to_edit(db, (recipe_id, user.id, id)))
  Sheet {
    recipe_id,
    title: cooked.content.title,
    ingredients: cooked.content.ingredients,
    method: cooked.content.method,
    earlier: earlier_changes(db, recipe_id, user.id, review_id),
    mine: saved.map(entry_of),
  }
}

export mutation add(_: User, edit db: State, edit tx: Tx, recipe_id: Text, written: NewReview) {
  spec cook_id = old tx.user_id
  claim if succeeds {
    any id: Text {
      key = (recipe_id, cook_id, id)
      (old db).reviews.row(key) is none
        and is_saved_under(written.entry, db, key)
        and db.reviews.differs_only_at(old db.reviews, key)
    }
  }

  claim if succeeds {
    db.recipes.row(recipe_id)?.content.ingredients == written.ingredients
      and db.recipes.row(recipe_id)?.content.method == written.method
  }

  // Nobody who followed the recipe is kept out of the headline, whatever their stars.
  claim if (old db).recipes.row(recipe_id) is some(row)
      and (old db).count_held(recipe_id, cook_id) < 10 {
    is_impartial = row.editor_id != cook_id and not row.ingredient_editor_ids.has(cook_id)
    is_open = is_impartial and not row.is_retired
    is_current =
      written.ingredients == row.content.ingredients and written.method == row.content.method
    is_first = every id: Text {
      if (old db).reviews.row((recipe_id, cook_id, id)) is some(held) {
        held.rating.changes.size > 0
      }
    }

    if is_open and is_current and is_first and written.entry.cooking is :as_written { succeeds }
  }

  cooked = access.recipe_to_review(db, recipe_id, tx.user_id, is_new: true)
  if access.limit_refusal(db, recipe_id, tx.user_id) is some(reason) { fail calls.invalid(reason) }
  warning = review.warning(
    written.ingredients != cooked.content.ingredients,
    written.method != cooked.content.method,
  )
  if warning is some(message) { fail calls.invalid(message).with_code("changed_elsewhere") }
  entry = written.entry
  rating =
    rating_of(entry, cooked.content.ingredients, earlier_changes(db, recipe_id, tx.user_id, none))
  id = tx.new_id()
  if db.reviews.has((recipe_id, tx.user_id, id)) { panic("a new id is already in use") }
  check_way_is_free(db, (recipe_id, tx.user_id, id), rating.changes)
  db.put_review(tx, recipe_id, id, Review { rating, comment: entry.comment, written_at: tx.now })
}

export mutation update(
  _: User,
  edit db: State,
  edit tx: Tx,
  recipe_id: Text,
  review_id: Text,
  change: Edit<Entry>,
) -> Entry {
  spec key = (recipe_id, old tx.user_id, review_id)
  claim if succeeds {
    (old db).reviews.row(key) is some(previous)
      and is_saved_under(change.over(entry_of(previous)), db, key)
  }

  claim if succeeds { db.reviews.differs_only_at(old db.reviews, key) }

  cooked = access.recipe_to_review(db, recipe_id, tx.user_id, is_new: false)
  saved = access.review_to_edit(db, (recipe_id, tx.user_id, review_id))
  entry = change.over(entry_of(saved))
  rating = rating_of(
    entry,
    cooked.content.ingredients,
    earlier_changes(db, recipe_id, tx.user_id, review_id),
  )
  check_way_is_free(db, (recipe_id, tx.user_id, review_id), rating.changes)
  edited = Review { ..saved, rating, comment: entry.comment }
  db.put_review(tx, recipe_id, review_id, edited)
  entry_of(edited)
}

export mutation withdraw(
  _: User,
  edit db: State,
  edit tx: Tx,
  recipe_id: Text,
  review_id: Text,
  seen: Seen<Entry>,
) {
  spec key = (recipe_id, old tx.user_id, review_id)
  claim if succeeds {
    db.reviews.row(key) is none and db.reviews.differs_only_at(old db.reviews, key)
  }

  saved = access.review(db, (recipe_id, tx.user_id, review_id)) else return
  seen.check_unchanged(entry_of(saved))
  db.reviews.remove((recipe_id, tx.user_id, review_id))
}

spec fn is_saved_under(entry: Entry, db: State, key: ReviewKey) -> Bool {
  db.reviews.row(key) is some(saved)
    and saved.comment == entry.comment
    and is_rating_of(saved.rating, entry)
}

// A review is saved with the cook's stars, and with just the changes that they reported.
spec fn is_rating_of(rating: Rating, entry: Entry) -> Bool {
  rating.stars == entry.stars and match entry.cooking {
    :as_written => rating.changes.size == 0
    :changed(made) =>
      rating.changes.size > 0 and reported_changes.are_as_reported(rating.changes, made)
  }
}

fn rating_of(entry: Entry, ingredients: [Ingredient], earlier: [Change]) -> Rating {
  claim if succeeds { is_rating_of(result, entry) }

  accepted = reported_changes.accept(entry.cooking.changes(), ingredients, earlier)
  Rating { stars: entry.stars, changes: accepted.changes, own_spellings: accepted.own_spellings }
}

fn entry_of(saved: Review) -> Entry {
  // Otherwise a cook who only came to edit their comment could be moved into the headline.
  claim result.stars == saved.rating.stars and result.comment == saved.comment
  claim match result.cooking {
    :as_written => saved.rating.changes.size == 0
    :changed(made) => saved.rating.as_typed() == made
  }

  made = saved.rating.as_typed()
  Entry {
    stars: saved.rating.stars,
    cooking: if made.is_empty() { :as_written } else { :changed(SomeChanges(made)) },
    comment: saved.comment,
  }
}

fn check_way_is_free(db: State, key: ReviewKey, made: [Change]) {
  claim if succeeds { db.is_way_free(key, made) }
  claim if made.size == 0 and db.is_way_free(key, made) { succeeds }

  is_taken = db.held(recipe_id_of(key), cook_id_of(key))
    .any(((other, saved)) => other != key and changes.are_same_way(made, saved.rating.changes))
  if is_taken {
    way = match made.size {
      0 => "as written"
      1 => "with just that change"
      else => "with just those changes"
    }

    fail calls.invalid(
      "You've already reviewed this recipe {way}. You can edit that review instead."
    )
  }
}

// This leaves out the review that the cook is editing, so that they can respell it.
fn earlier_changes(db: State, recipe_id: Str, cook_id: Str, review_id: Text?) -> List<Change> {
  var cooks = Map<Change, Set<Text>>()
  for ((_, author_id, id), saved) in access.reviews_of(db, recipe_id) {
    if author_id == cook_id and id == review_id { continue }
    for change in saved.rating.changes {
      if change.looks_blank() { continue }  // Nobody can report it now, so it isn't offered.
      _ = cooks.get_or_insert(change, Set<Text>()).add(author_id)
    }
  }

  cooks.keys().sorted_by(change => -(cooks.get(change)?.size else 0))
}
