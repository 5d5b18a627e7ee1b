// What a cook could try next, so that they'll have tried a change both ways.
import ../share/changes { Change }
import ../share/ratings { Rating }
import ./findings { Trial }

pub type Suggestion = as_written | change(Change)

// `mine` has the cook's own ratings of the recipe, and `trials` is in the page's order.
pub fn next(mine: [Rating], trials: [Trial]) -> Suggestion? {
  claim (result == :as_written)
    == (mine.size > 0 and every rating in mine { rating.changes.size > 0 })
  claim if result is some(:change(change)) {
    is_unsettled = any it in trials {
      it.change == change and it.verdict == :helps and not it.is_confirmed
    }

    is_unsettled
      and every rating in mine { rating.changes.size != 1 or rating.changes[0] != change }
  }

  if mine.is_empty() { return none }
  if not mine.any(rating => rating.changes.is_empty()) { return :as_written }
  trial = try trials.first_where(it => {
    it.verdict == :helps and not it.is_confirmed and not has_made_alone(mine, it.change)
  })

  :change(trial.change)
}

// This matches as posting does, so that nobody is told to make what they then can't review.
fn has_made_alone(mine: [Rating], change: Change) -> Bool {
  mine.any(rating => changes.are_same_way(rating.changes, [change]))
}
