// What a recipe's ratings add up to. This is where the cooks who followed it are kept apart from
// those who changed it.
import ../share/changes { Change }
import ../share/ratings { BothWays, SignedRating, Stars, Tally, Verdict, untried, verdict }

// How one change fared with the cooks who made it and no other.
pub data Trial {
  change: Change,
  tally: Tally,
  verdict: Verdict,
  both_ways: BothWays,
  is_confirmed: Bool,
}

pub data Findings { headline: Tally, trials: List<Trial> }

pub fn of(all: [SignedRating]) -> Findings {
  claim is_headline(result.headline, all)
  claim are_trials(result.trials, all, result.headline)
  claim are_in_order(result.trials)

  headline = headline_of(all)
  compared = both_ways(all)
  var trials = single_changes(all).map((change, tally) => {
    (judged, counts) = (verdict(tally, headline), compared.get(change) else untried)
    Trial {
      change,
      tally,
      verdict: judged,
      both_ways: counts,
      is_confirmed: ratings.is_confirmed(judged, counts),
    }
  })

  trials.sort_by(
    trial => (
      Int(trial.verdict),
      not trial.is_confirmed,
      -(trial.tally.tenths() else 0),
      -trial.tally.cooks,
    )
  )
  Findings { headline, trials }
}

pub spec fn is_headline(tally: Tally, all: [SignedRating]) -> Bool {
  is_tally_of(tally, all.filter(rating => rating.changes.size == 0))
}

// A change is listed if someone made it alone, and only then, and just once.
pub spec fn are_trials(trials: [Trial], all: [SignedRating], headline: Tally) -> Bool {
  are_fair = every trial in trials { is_fair(trial, all, headline) and trial.tally.cooks >= 1 }
  are_complete = every rating in all {
    if rating.changes.size == 1 {
      any trial in trials { trial.change == rating.changes[0] }
    }
  }

  are_distinct = every j in 0..trials.size {
    every i in 0..j { trials[i].change != trials[j].change }
  }

  are_fair and are_complete and are_distinct
}

// The confirmed changes come first and then the others that seem to help, each from the best rated
// down.
pub spec fn are_in_order(trials: [Trial]) -> Bool {
  every j in 0..trials.size {
    every i in 0..j {
      if trials[j].verdict == :helps { ranks_as_high(trials[i], trials[j]) }
    }
  }
}

// `best` is the best rated of the confirmed changes, or else of those that seem to help. It's none
// only if none does.
pub spec fn is_best(best: Trial?, all: [SignedRating], headline: Tally) -> Bool {
  is_helpful = if best is some(trial) { trial.verdict == :helps and is_fair(trial, all, headline) }
  is_helpful and every other: Trial {
    if other.verdict == :helps and is_fair(other, all, headline) {
      best is some(trial) and ranks_as_high(trial, other)
    }
  }
}

spec fn ranks_as_high(trial: Trial, other: Trial) -> Bool {
  is_rated_as_high = (trial.tally.tenths() else 0) >= (other.tally.tenths() else 0)
  trial.verdict == :helps
    and if trial.is_confirmed == other.is_confirmed { is_rated_as_high } else { trial.is_confirmed }
}

pub spec fn is_fair(trial: Trial, all: [SignedRating], headline: Tally) -> Bool {
  is_tally_of(trial.tally, all.filter(rating => made_only(rating, trial.change)))
    and trial.verdict == verdict(trial.tally, headline)
    and is_both_ways(trial.both_ways, all.filter(rating => made_only(rating, trial.change)), all)
    and trial.is_confirmed
      == (trial.verdict == :helps and trial.both_ways.more >= 4 + 2 * trial.both_ways.fewer)
}

// Each of the group is set against its own cook's as-written stars, or left out if there are none.
spec fn is_both_ways(counts: BothWays, group: [SignedRating], all: [SignedRating]) -> Bool {
  counts.more == group.count(it => own_stars(all, it.cook_id) is some(own) and it.stars > own)
    and counts.same
      == group.count(it => own_stars(all, it.cook_id) is some(own) and it.stars == own)
    and counts.fewer
      == group.count(it => own_stars(all, it.cook_id) is some(own) and it.stars < own)
}

// The stars that this cook gave the recipe as written.
pub spec fn own_stars(all: [SignedRating], cook_id: Str) -> Stars? {
  all.filter(rating => rating.cook_id == cook_id and rating.changes.size == 0).last()?.stars
}

pub spec fn made_only(rating: SignedRating, change: Change) -> Bool {
  rating.changes.size == 1 and rating.changes[0] == change
}

pub spec fn is_tally_of(tally: Tally, group: [SignedRating]) -> Bool {
  tally.cooks == group.size and tally.stars == group.sum(rating => rating.stars)
}

// However a cook who changed something rates the dish, the headline stays as it was.
pub proof fn changes_never_move_the_headline(
  earlier: [SignedRating],
  added: SignedRating,
  later: [SignedRating],
  with_it: [SignedRating],
  without_it: [SignedRating],
) {
  require with_it == earlier + [added] + later and without_it == earlier + later
  claim if added.changes.size > 0 { of(with_it).headline == of(without_it).headline }
}

// However a cook who changed several things rates it, no change gains or loses by that.
pub proof fn several_changes_move_no_trial(
  earlier: [SignedRating],
  added: SignedRating,
  later: [SignedRating],
  with_it: [SignedRating],
  without_it: [SignedRating],
) {
  require with_it == earlier + [added] + later and without_it == earlier + later
  claim every trial in of(with_it).trials {
    every other in of(without_it).trials {
      if added.changes.size > 1 and trial.change == other.change { trial == other }
    }
  }

  if added.changes.size > 1 {
    changes_never_move_the_headline(earlier, added, later, with_it, without_it)
    prove every trial in of(with_it).trials {
      is_fair(trial, without_it, of(with_it).headline)
    } by {
      stays_fair(trial, with_it, without_it, of(with_it).headline)
    }
  }
}

// A trial depends on nothing but the reviews with that change alone, and those with none.
proof fn stays_fair(trial: Trial, a: [SignedRating], b: [SignedRating], headline: Tally) {
  require is_fair(trial, a, headline)
  require every cook_id: Text { own_stars(a, cook_id) == own_stars(b, cook_id) }
  require identical(
    a.filter(it => made_only(it, trial.change)),
    b.filter(it => made_only(it, trial.change)),
  )
  claim is_fair(trial, b, headline)
}

pub proof fn first_that_helps_is_best(found: Findings, all: [SignedRating]) {
  require are_trials(found.trials, all, found.headline) and are_in_order(found.trials)
  claim is_best(found.trials.first_where(trial => trial.verdict == :helps), all, found.headline)

  prove every trial: Trial {
    if trial.verdict == :helps and is_fair(trial, all, found.headline) { found.trials.has(trial) }
  } by {
    prove trial.tally.cooks >= 1
    prove any rating in all { made_only(rating, trial.change) }
    prove any listed in found.trials { listed.change == trial.change }
  }
}

fn headline_of(all: [SignedRating]) -> Tally {
  claim is_headline(result, all)

  var tally = nobody
  for rating in all {
    if rating.changes.is_empty() { tally = counting(rating, tally) }
  }

  tally
}

// The stars of each cook who made the recipe as written, by their id.
pub fn as_written_stars(all: [SignedRating]) -> Map<Text, Stars> {
  claim every cook_id: Text { result.get(cook_id) == own_stars(all, cook_id) }

  var found = Map<Text, Stars>()
  for rating in all {
    if rating.changes.is_empty() { found[rating.cook_id] = rating.stars }
  }

  found
}

// Counts the cooks who made each change alone.
fn single_changes(all: [SignedRating]) -> Map<Change, Tally> {
  claim every rating in all {
    if rating.changes.size == 1 { result.has(rating.changes[0]) }
  }

  claim every change, tally in result {
    tally.cooks >= 1 and is_tally_of(tally, all.filter(rating => made_only(rating, change)))
  }

  var found = Map<Change, Tally>()
  for at, rating in all {
    invariant every _, tally in found { 1 <= tally.cooks <= at and tally.stars <= 5 * at }
    invariant every made: Change {
      is_tally_of(found.get(made) else nobody, all[..at].filter(it => made_only(it, made)))
    }

    if rating.changes is [change] {
      found[change] = counting(rating, found.get(change) else nobody)
    }
  }

  found
}

fn both_ways(all: [SignedRating]) -> Map<Change, BothWays> {
  claim every made: Change {
    is_both_ways(result.get(made) else untried, all.filter(it => made_only(it, made)), all)
  }

  as_written = as_written_stars(all)
  var found = Map<Change, BothWays>()
  for at, rating in all {
    invariant every _, counts in found { counts.more + counts.same + counts.fewer <= at }
    invariant every made: Change {
      is_both_ways(found.get(made) else untried, all[..at].filter(it => made_only(it, made)), all)
    }

    if rating.changes is [change] and as_written.get(rating.cook_id) is some(own) {
      found[change] = comparing(rating.stars, own, found.get(change) else untried)
    }
  }

  found
}

pub const nobody = Tally { cooks: 0, stars: 0 }

fn counting(rating: SignedRating, tally: Tally) -> Tally {
  Tally { cooks: tally.cooks + 1, stars: tally.stars + rating.stars }
}

fn comparing(stars: Stars, own: Stars, counts: BothWays) -> BothWays {
  BothWays {
    more: counts.more + Int(stars > own),
    same: counts.same + Int(stars == own),
    fewer: counts.fewer + Int(stars < own),
  }
}
