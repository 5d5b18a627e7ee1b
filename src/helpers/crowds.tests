// Recipes that several cooks have reviewed.
import ../../share/changes { Change, replacing }
import ../../share/ratings { Stars }
import ./accounts { joined }
import ./examples { banana_bread }
import ./steps { posted, rate }

// Has a new cook give each of a group's stars, with that group's changes.
pub fn rate_in_groups(id: Str, groups: [(List<Change>, List<Stars>)]) {
  for group, (made, stars) in groups {
    for at, given in stars { rate(joined("cook{group}{at}"), id, given, made) }
  }
}

// Posts a recipe that 15 cooks have reviewed, and returns its id. All their stars average 3.2.
pub fn well_reviewed() -> Text {
  groups: List<(List<Change>, List<Stars>)> = [
    ([], [4, 3, 4, 4]),                   // 3.75
    ([:doubled("cinnamon")], [5, 5, 4]),  // 4.67
    ([:left_out("sugar")], [2, 1, 3]),
    ([replacing("butter", "olive oil")], [5]),
    ([:doubled("cinnamon"), :left_out("walnuts")], [1, 2, 2, 3]),
  ]

  id = posted(banana_bread())
  rate_in_groups(id, groups)
  id
}

pub fn try_cinnamon(name: Str, id: Str, as_written: Stars, changed: Stars) {
  cook = joined(name)
  rate(cook, id, as_written, [])
  rate(cook, id, changed, [:doubled("cinnamon")])
}

// Four cooks give 3 as written and 4 with the cinnamon, two of them in the other order.
pub fn confirmed_by_four() -> Text {
  id = posted(banana_bread())
  for name in ["ann", "bo"] { try_cinnamon(name, id, 3, 4) }
  for cook in [joined("cy"), joined("di")] {
    rate(cook, id, 4, [:doubled("cinnamon")])
    rate(cook, id, 3, [])
  }

  id
}

// Besides those four, three cooks only leave out the walnuts, and give 5.
pub fn with_better_rated_rival() -> Text {
  id = confirmed_by_four()
  for name in ["ed", "flo", "gus"] { rate(joined(name), id, 5, [:left_out("walnuts")]) }
  id
}
