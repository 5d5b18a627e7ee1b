// Anyone can join, and even a visitor can search, so a request's work has to grow no faster than
// what's sent and what's saved. Code that does takes a small part of the time that's allowed here.
import tasks
import ../share/changes { Change }
import ../share/ratings { Rating }
import ./catalog
import ./examples { banana_bread }
import ./findings
import ./reported_changes
import ./state { Recipe, State }

const limits = tasks.Limits { cpu: :total(2s) }

// These are as long as they may be, and only differ at the end.
fn wording(number: Int) -> Text { "{"û".repeat(94)}{number.zero_pad(6)}" }

fn posted() -> Recipe {
  Recipe { content: banana_bread(), editor_id: "edie", posted_at: Moment.epoch() }
}

test "a search that repeats a word doesn't tie up the server" {
  var db = State {}
  for id in 0..500 { db.recipes.insert("{id}", posted()) }
  found = tasks.isolated(limits: limits, () => catalog.list(db, search: "a ".repeat(200_000)))
  expect found.last == 42
}

test "a few long reviews don't make the next one hold up every save" {
  earlier = List.filled_by(50 * 80, at => Change.other(wording(at)))
  reported = List.filled_by(80, at => Change.other(wording(earlier.size + at)))
  saved = tasks.isolated(
    limits: limits,
    () => reported_changes.accept(reported, banana_bread().ingredients, earlier),
  )
  expect saved == reported
}

test "a recipe's ratings are quick to work out, even if each cook made a different change" {
  all = List.filled_by(30_000, at => Rating { stars: 4, changes: [:other(wording(at))] })
  expect tasks.isolated(limits: limits, () => findings.of(all).trials.size) == all.size
}
