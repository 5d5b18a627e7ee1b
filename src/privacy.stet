// Proves that no query of the store tells anyone else which recipes a cook has saved. Nothing calls
// this code. Each function asks, swaps that cook's box for any other or for none, and asks again.
import server/backend { Staff, User }
import server/private_rows { Private }
import ../share/ratings { Group }
import ../share/recipe { Course }
import ./account
import ./catalog { Order }
import ./editor
import ./kitchen
import ./recipes
import ./reviewing
import ./reviews
import ./state { RecipeBox, State }

pub data Swap { cook_id: Text, box: Private<RecipeBox>? }

type Outcome<T, E> = replied(T) | refused(E)

fn outcome<T, E>(ask: fn() -> T fails E) -> Outcome<T, E> {
  :replied(ask() catch refusal { return :refused(refusal) })
}

fn is_hidden<T: Owned, E: Owned>(
  edit db: State,
  swap: Swap,
  ask: fn(State) -> T fails E,
) -> ProofOnly<Bool> fails nothing {
  before = outcome(() => ask(db))
  if swap.box is some(box) {
    db.boxes.put(swap.cook_id, box)
  } else {
    db.boxes.remove(swap.cook_id)
  }

  after = outcome(() => ask(db))
  proof_only(identical(before, after))
}

pub fn recipe_hides_box(edit db: State, swap: Swap, user: User?, id: Text) -> ProofOnly<Bool>
    fails nothing {
  claim result

  if user?.id == swap.cook_id { return proof_only(true) }
  is_hidden(edit db, swap, asked => recipes.get(user, asked, id))
}

pub fn kitchen_hides_box(edit db: State, swap: Swap, user: User) -> ProofOnly<Bool> fails nothing {
  claim result

  if user.id == swap.cook_id { return proof_only(true) }
  is_hidden(edit db, swap, asked => kitchen.mine(user, asked))
}

pub fn catalog_hides_box(
  edit db: State,
  swap: Swap,
  search: Text,
  course: Course?,
  order: Order,
  page: Int,
) -> ProofOnly<Bool> fails nothing {
  claim result

  is_hidden(
    edit db,
    swap,
    asked => catalog.list(asked, search: search, course: course, order: order, page: page),
  )
}

pub fn reviews_hide_box(
  edit db: State,
  swap: Swap,
  id: Text,
  group: Group,
  page: Int,
) -> ProofOnly<Bool> fails nothing {
  claim result

  is_hidden(edit db, swap, asked => reviews.list(asked, id, group, page))
}

pub fn change_list_hides_box(
  edit db: State,
  swap: Swap,
  id: Text,
  change_id: Text,
  page: Int,
) -> ProofOnly<Bool> fails nothing {
  claim result

  is_hidden(edit db, swap, asked => reviews.with_change(asked, id, change_id, page))
}

pub fn sheet_hides_box(
  edit db: State,
  swap: Swap,
  user: User,
  id: Text,
  review_id: Text?,
) -> ProofOnly<Bool> fails nothing {
  claim result

  is_hidden(edit db, swap, asked => reviewing.sheet(user, asked, id, review_id: review_id))
}

pub fn profile_hides_box(edit db: State, swap: Swap, user: User?) -> ProofOnly<Bool> fails nothing {
  claim result

  is_hidden(edit db, swap, asked => account.me(user, asked))
}

pub fn manuscript_hides_box(edit db: State, swap: Swap, staff: Staff, id: Text) -> ProofOnly<Bool>
    fails nothing {
  claim result

  is_hidden(edit db, swap, asked => editor.manuscript(staff, asked, id))
}

pub fn retired_list_hides_box(edit db: State, swap: Swap, staff: Staff) -> ProofOnly<Bool>
    fails nothing {
  claim result

  is_hidden(edit db, swap, asked => editor.retired(staff, asked))
}
