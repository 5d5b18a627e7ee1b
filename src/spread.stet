// The bars that break a rating down by its stars.
import ../share/changes { Change }
import ../share/ratings { SignedRating, Tally }

pub data StarCount { key stars: Int, cooks: Int }

// Counts the ratings that have just these changes, from five stars to one.
pub fn of(all: [SignedRating], made: [Change]) -> List<StarCount> {
  spec group = all.filter(rating => rating.changes == made)
  claim is_spread(result, all, made)
  claim result.sum(bar => bar.cooks) == group.size
  claim result.sum(bar => bar.stars * bar.cooks) == group.sum(rating => rating.stars)

  proof bars_cover_the_group(all, made)
  [5, 4, 3, 2, 1].map(stars => StarCount {
    stars,
    cooks: all.count(rating => rating.changes == made and rating.stars == stars),
  })
}

pub spec fn is_spread(bars: [StarCount], all: [SignedRating], made: [Change]) -> Bool {
  bars.size == 5 and every at in 0..5 {
    bars[at].stars == 5 - at and bars[at].cooks == gave(all, made, 5 - at)
  }
}

spec fn gave(all: [SignedRating], made: [Change], stars: Int) -> Int {
  all.count(rating => rating.changes == made and rating.stars == stars)
}

pub spec fn adds_up_to(bars: [StarCount], tally: Tally) -> Bool {
  bars.sum(bar => bar.cooks) == tally.cooks
    and bars.sum(bar => bar.stars * bar.cooks) == tally.stars
}

proof fn bars_cover_the_group(all: [SignedRating], made: [Change]) {
  spec group = all.filter(rating => rating.changes == made)
  claim group.size
    == gave(all, made, 5)
      + gave(all, made, 4)
      + gave(all, made, 3)
      + gave(all, made, 2)
      + gave(all, made, 1)
  claim group.sum(rating => rating.stars)
    == 5 * gave(all, made, 5)
      + 4 * gave(all, made, 4)
      + 3 * gave(all, made, 3)
      + 2 * gave(all, made, 2)
      + gave(all, made, 1)

  if all.size > 0 { bars_cover_the_group(all[..all.size - 1], made) }
}
