// Anyone can join, and even a visitor can search, so a request's work has to grow no faster than
// what's sent and what's saved. Code that does takes a small part of the time that's allowed here.
import tasks
import ../share/changes { Change, replacing }
import ../share/ratings { Group, Rating, SignedRating }
import ../share/recipe { Ingredient }
import ./catalog
import ./findings
import ./helpers/examples { banana_bread, bread_row }
import ./recipes
import ./reported_changes
import ./reviews
import ./state { Review, State }

const limits = tasks.Limits { cpu: :total(2s) }

// These are as long as they may be, and only differ at the end.
fn wording(number: Int) -> Text { "{"û".repeat(94)}{number.zero_pad(6)}" }

test "a search that repeats a word doesn't tie up the server" {
  var db = State {}
  for id in 0..500 { db.recipes.insert("{id}", bread_row()) }
  found = tasks.isolated(limits: limits, () => catalog.list(db, search: "a ".repeat(200_000)))
  expect found.last == 42
}

test "a few long reviews don't make the next one hold up every save" {
  earlier = List.filled_by(50 * 80, at => Change.other(wording(at)))
  reported = List.filled_by(80, at => Change.other(wording(earlier.size + at)))
  saved = tasks.isolated(
    limits: limits,
    () => reported_changes.accept(reported, banana_bread().ingredients, earlier),
  )
  expect saved.changes == reported
}

test "a recipe's ratings are quick to work out, even if each cook made a different change" {
  all = List.filled_by(30_000, at => SignedRating {
    cook_id: "{at}",
    stars: 4,
    changes: [:other(wording(at))],
  })

  expect tasks.isolated(limits: limits, () => findings.of(all).trials.size) == all.size
}

test "a recipe's ratings are quick to work out, even if each cook made it ten ways" {
  all = List.filled_by(30_000, at => SignedRating {
    cook_id: "{at / 10}",
    stars: 4,
    changes: if at % 10 == 9 { [] } else { [:other(wording(at))] },
  })

  found = tasks.isolated(limits: limits, () => findings.of(all))
  expect found.trials.sum(trial => trial.both_ways.same) == 27_000
}

// Shares out 24,000 different changes among this many recipes.
fn crowded(recipe_count: Int, changes_each: Int) -> State {
  var db = State {}
  for id in 0..recipe_count { db.recipes.insert("{id}", bread_row()) }
  for cook in 0..24_000 / changes_each {
    made = List.filled_by(changes_each, at => Change.other(wording(cook * changes_each + at)))
    review = Review {
      rating: Rating { stars: 4, changes: made },
      comment: "",
      written_at: Moment.epoch(),
    }

    db.reviews.insert(("{cook % recipe_count}", "{cook}", "1"), review)
  }

  db
}

test "whatever shape the reviews have, each of a visitor's queries is quick" {
  db = crowded(each(1, 300), each(1, 80))
  expect tasks.isolated(limits: limits, () => {
    for order in catalog.Order.all { _ = catalog.list(db, order: order) }
    for group in Group.all { _ = reviews.list(db, "0", group, 1) }
    _ = recipes.get(none, db, "0")
  }) succeeds
}

test "whatever shape the reviews have, a change's list is quick, even if none of them has it" {
  db = crowded(1, each(1, 80))
  (number, found) = each((0, some(1)), (24_000, none))
  id = Change.other(wording(number)).id()
  list = tasks.isolated(limits: limits, () => reviews.with_change(db, "0", id, 1))
  expect list?.page.items.size == found
}

test "whatever shape a long search has, it's quick" {
  var db = State {}
  for id in 0..2_000 { db.recipes.insert("{id}", bread_row()) }
  (word, gap, is_numbered) = (each("bread", "BRÉAD"), each("", " ", "\u{a0}"), each(false, true))
  search = List.filled_by(50_000, at => if is_numbered { "{word}{at}" } else { "{word}" }).join(gap)
  expect tasks.isolated(limits: limits, () => catalog.list(db, search: search)) succeeds
}

type Kind = replacement | own_words | replacement_in_words

fn change_of(kind: Kind, food: Text, number: Int) -> Change {
  substitute = wording(number)[100..]
  match kind {
    :replacement => replacing(food, substitute)
    :own_words => :other(wording(number))
    :replacement_in_words => :other("Replaced the {food} with {substitute}")
  }
}

test "whatever kinds of change a review and the earlier ones have, it's quick to check" {
  (old_kind, new_kind) = (each(Kind.all), each(Kind.all))
  ingredients = List.filled_by(60, id => Ingredient { id, amount: "", name: "épice {id}" })
  earlier = List.filled_by(4_000, at => change_of(old_kind, ingredients[at % 60].name, at))
  reported = ingredients.map(it => change_of(new_kind, it.name, earlier.size + it.id))
  expect tasks.isolated(
    limits: limits,
    () => reported_changes.accept(reported, ingredients, earlier),
  ) succeeds
}
