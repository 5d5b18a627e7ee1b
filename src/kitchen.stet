// A cook's own corner: the recipes that they've saved, and those that they've reviewed.
import server/backend { Tx, User }
import server/private_rows { Private }
import ../share/ratings { Rating }
import ./access
import ./catalog { Card }
import ./state { RecipeBox, State, recipe_id_of, review_id_of }

pub data Cooked {
  recipe_id: Text,
  review_id: Text,
  title: Text,
  rating: Rating,
  written_at: Moment,
}

// Both lists have the latest first.
pub data Kitchen { saved: List<Card>, cooked: List<Cooked> }

export query mine(user: User, db: State) -> Kitchen {
  claim if succeeds {
    every card in result.saved { catalog.is_accurate(card, db) }
  }

  saved = access.saved_recipes(db, user).map(((id, row)) => catalog.card(db, id, row))
  cooked = access.own_reviews(db, user).map(((key, row)) => Cooked {
    recipe_id: recipe_id_of(key),
    review_id: review_id_of(key),
    title: access.recipe(db, recipe_id_of(key)).content.title,
    rating: row.rating,
    written_at: row.written_at,
  })

  Kitchen { saved: saved.reversed(), cooked: cooked.sorted_by(it => it.written_at).reversed() }
}

export mutation set_saved(
  user: User,
  edit db: State,
  edit tx: Tx,
  recipe_id: Text,
  is_saved: Bool,
) {
  _ = access.recipe(db, recipe_id)
  var recipe_ids = access.saved_ids(db, user).filter(id => id != recipe_id)
  if is_saved { recipe_ids.push(recipe_id) }
  db.boxes.put(tx.user_id, Private(tx.user_id, RecipeBox { recipe_ids }))
}
