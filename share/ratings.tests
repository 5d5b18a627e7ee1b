fn tally(stars: [Int]) -> Tally { Tally { cooks: stars.size, stars: stars.sum() } }

test "an average is rounded to the nearest tenth" {
  expect tally([]).tenths() == none
  expect tally([5, 5, 4]).tenths() == 47
  expect tally([5, 4, 4]).tenths() == 43
  expect tally([5, 4, 4, 4]).tenths() == 43
}

test "a verdict needs three cooks on each side" {
  expect verdict(tally([5, 5]), tally([1, 1, 1])) == :too_early
  expect verdict(tally([5, 5, 5]), tally([1, 1])) == :too_early
  expect verdict(tally([5, 5, 5]), tally([])) == :too_early
  expect verdict(tally([5, 5, 5]), tally([1, 1, 1])) == :helps
}

test "a change has to move the rating by 0.3 stars" {
  as_written = tally([4, 4, 4])
  expect verdict(tally([5, 4, 4]), as_written) == :helps
  expect verdict(tally([5, 4, 4, 4, 4]), as_written) == :no_difference
  expect verdict(tally([5, 4, 3]), as_written) == :no_difference
  expect verdict(tally([3, 4, 4, 4, 4]), as_written) == :no_difference
  expect verdict(tally([3, 4, 4]), as_written) == :hurts
}

test "a verdict goes by the averages as they're shown" {
  // 4.25 is only 0.21 above 4.04, but they're shown as 4.3 and 4.0.
  expect verdict(tally([5, 4, 4, 4]), Tally { cooks: 25, stars: 101 }) == :helps
}

test "confirming takes 4 against 0 or 6 against 1, whatever the ties, of a change that helps" {
  ((more, fewer), same) = (each((4, 0), (6, 1), (8, 2)), each(0, 50))
  expect is_confirmed(:helps, BothWays { more, same, fewer })
  expect not is_confirmed(:helps, BothWays { more: more - 1, same, fewer })
  expect not is_confirmed(each(Verdict.no_difference, :hurts, :too_early), BothWays {
    more,
    same,
    fewer,
  })
}
