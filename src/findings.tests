const more_salt = Change.doubled("salt")
const no_salt = Change.left_out("salt")
const no_egg = Change.left_out("egg")
const fried = Change.other("Fried it")

// Each of these is by a cook who has made the recipe no other way.
fn rated(stars: [Stars], made: [Change]) -> List<SignedRating> {
  way = made.map(change => change.label()).join(", ")
  List.filled_by(stars.size, at => SignedRating {
    cook_id: "{way} {stars[at]} {at}",
    stars: stars[at],
    changes: made,
  })
}

test "a recipe that nobody has reviewed has no findings" {
  expect of([]) == Findings { headline: Tally { cooks: 0, stars: 0 }, trials: [] }
}

test "each cook is counted in one place at most" {
  found = of(rated([5], [no_egg]) + rated([1, 1], [no_egg, fried]) + rated([3, 4], []))
  expect found.headline == Tally { cooks: 2, stars: 7 }
  expect found.trials == [
    Trial {
      change: no_egg,
      tally: Tally { cooks: 1, stars: 5 },
      verdict: :too_early,
      both_ways: untried,
      is_confirmed: false,
    },
  ]
}

test "the best change comes first, and one that too few have tried comes last" {
  all = rated([5], [fried])
    + rated([1, 2, 2], [no_salt])
    + rated([4, 4, 4, 4], [no_egg])
    + rated([5, 4, 5], [more_salt])
    + rated([3, 3, 3], [])
  expect of(all).trials.map(trial => trial.change) == [more_salt, no_egg, no_salt, fried]
}

test "a review with several changes makes no difference to the findings" (
  picks: List<(ratings.Stars, u8)>,
  stars: ratings.Stars,
) {
  choices: List<List<Change>> = [[], [no_egg], [fried], [no_egg, no_salt]]
  all = picks.map(pick => SignedRating {
    cook_id: "{pick.1 / 4}",
    stars: pick.0,
    changes: choices[pick.1 % 4],
  })

  expect of(rated([stars], [fried, no_egg]) + all) == of(all)
}

test "a change is listed once, and only if someone made it alone" {
  all = rated([5], [no_egg])
    + rated([5, 5, 5], [fried, no_salt])
    + rated([3], [])
    + rated([2], [no_egg])
  expect of(all).trials.map(trial => (trial.change, trial.tally.cooks)) == [(no_egg, 2)]
}

test "of two changes with the same rating, the one that more cooks made comes first" {
  all = rated([5, 5, 5], [fried]) + rated([5, 5, 5, 5], [no_egg]) + rated([3, 3, 3], [])
  expect of(all).trials.map(trial => trial.change) == [no_egg, fried]
}

fn by(cook_id: Text, stars: Stars, made: List<Change> = []) -> SignedRating {
  SignedRating { cook_id, stars, changes: made }
}

test "each cook is set against their own stars, whichever review came first" {
  var all: List<SignedRating> = [
    by("ann", 1), by("ann", 2, [fried]), by("ann", 1, [no_egg]),
    by("bo", 4, [fried]), by("bo", 5), by("bo", 1, [fried, no_egg]),
    by("cy", 5, [fried]), by("cy", 1, [no_egg]),
    by("di", 3), by("di", 5, [no_egg, fried]),
    by("ed", 2), by("ed", 3, [fried]),
  ]

  if each(false, true) { all.reverse() }
  expect of(all).trials.map(trial => (trial.change, trial.both_ways)) == [
    (fried, BothWays { more: 2, same: 0, fewer: 1 }),
    (no_egg, BothWays { more: 0, same: 1, fewer: 0 }),
  ]
}
