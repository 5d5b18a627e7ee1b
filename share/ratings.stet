// Stars, their averages, and when one average counts as better than another.
import ./changes { Change }

pub type Stars = Int where 1 <= it <= 5, "Choose from 1 to 5 stars."

// The part of a review that's counted. Its changes have the spelling that all their cooks share.
// Where that doesn't look like what this cook typed, `own_spellings` has theirs, to show instead.
pub data Rating { stars: Stars, changes: List<Change>, own_spellings: List<Change> = [] }

pub fn Rating.as_typed(self) -> List<Change> {
  claim result.size == @changes.size
  claim every at in 0..result.size {
    result[at] == @changes[at]
      or (@own_spellings.has(result[at]) and result[at].is_same_as(@changes[at]))
  }

  if @own_spellings.is_empty() { return @changes }
  own = Map.of(@own_spellings, change => (change.key(), change))
  @changes.map(change => own.get(change.key()) else change)
}

// A cook may have several ratings of one recipe, so what's counted has to say whose each is.
pub data SignedRating { cook_id: Text, stars: Stars, changes: List<Change> }

pub fn Rating.signed(take self, take cook_id: Text) -> SignedRating {
  claim result.cook_id == old cook_id and result.stars == (old self).stars
  claim identical(result.changes, (old self).changes)

  Rating { stars, changes, .. } = take self
  SignedRating { cook_id, stars, changes }
}

pub type Group = as_written | one_change | several_changes

pub fn Rating.group(self) -> Group {
  claim (result == :as_written) == (@changes.size == 0)
  claim (result == :one_change) == (@changes.size == 1)

  match @changes.size {
    0 => :as_written
    1 => :one_change
    else => :several_changes
  }
}

// A number of cooks, and the sum of the stars that they gave.
pub data Tally { cooks: Size, stars: Size }

// The average in tenths of a star, rounded to the nearest, with halves going up.
pub fn Tally.tenths(self) -> Int? {
  claim (result is none) == (@cooks == 0)
  claim if result is some(tenths) { -@cooks < 2 * (tenths * @cooks - 10 * @stars) <= @cooks }

  if @cooks == 0 { return none }
  (20 * @stars + @cooks) / (2 * @cooks)
}

// This compares the rounded averages, so that a reader can check it against the figures shown.
pub fn Tally.lead_over(self, other: Tally) -> Int? {
  claim (result is none) == (@cooks == 0 or other.cooks == 0)
  claim if result is some(lead) { (other.tenths() else 0) + lead == (@tenths() else 0) }

  (try @tenths()) - (try other.tenths())
}

// A verdict needs this many cooks on each side, and averages that are this many tenths apart.
pub const min_cooks = 3
pub const min_lead = 3

pub type Verdict = helps | no_difference | hurts | too_early

pub fn verdict(changed: Tally, as_written: Tally) -> Verdict {
  spec has_enough = changed.cooks >= 3 and as_written.cooks >= 3
  spec gain = (changed.tenths() else 0) - (as_written.tenths() else 0)
  claim (result == :too_early) == (not has_enough)
  claim (result == :helps) == (has_enough and gain >= 3)
  claim (result == :hurts) == (has_enough and gain <= -3)

  // Rounding never has us recommend a change whose cooks liked the dish no better, or warn against
  // one whose cooks liked it as much.
  claim if result == :helps {
    changed.stars * as_written.cooks > as_written.stars * changed.cooks
  }

  claim if result == :hurts {
    changed.stars * as_written.cooks < as_written.stars * changed.cooks
  }

  // Nor does it hide a real lead of 0.3 stars, or pass off one of 0.2 or less as enough.
  spec pairs = changed.cooks * as_written.cooks
  spec real_lead = 10 * (changed.stars * as_written.cooks - as_written.stars * changed.cooks)
  claim if has_enough and real_lead >= 3 * pairs { result == :helps }
  claim if result == :helps { real_lead > 2 * pairs }

  lead = changed.lead_over(as_written) else return :too_early
  if min(changed.cooks, as_written.cooks) < min_cooks { return :too_early }
  proof rounding_moves_a_lead_little(changed, as_written)
  if lead >= min_lead { :helps } else if lead <= -min_lead { :hurts } else { :no_difference }
}

// A lead between rounded averages is less than a tenth from the real one.
proof fn rounding_moves_a_lead_little(first: Tally, second: Tally) {
  require first.cooks > 0 and second.cooks > 0

  spec pairs = first.cooks * second.cooks
  spec shown = (first.tenths() else 0) - (second.tenths() else 0)
  spec real = 10 * (first.stars * second.cooks - second.stars * first.cooks)
  claim (shown - 1) * pairs < real < (shown + 1) * pairs

  spec first_error = 2 * ((first.tenths() else 0) * first.cooks - 10 * first.stars)
  spec second_error = 2 * ((second.tenths() else 0) * second.cooks - 10 * second.stars)
  prove -pairs < first_error * second.cooks <= pairs
  prove -pairs < second_error * first.cooks <= pairs
}

// Of the cooks who made a recipe both as written and with one change alone, how many gave the
// change more stars than they gave the recipe, the same, and fewer.
pub data BothWays { more: Size, same: Size, fewer: Size }

pub const untried = BothWays { more: 0, same: 0, fewer: 0 }

// Confirming a change takes this many cooks who preferred it, and this many more for each who
// didn't.
pub const min_more = 4
pub const more_for_each_fewer = 2

pub fn is_confirmed(judged: Verdict, counts: BothWays) -> Bool {
  claim result == (judged == :helps and counts.more >= 4 + 2 * counts.fewer)

  // Of the cooks who tasted both and had a preference, over two thirds preferred the change.
  claim if result { 3 * counts.more > 2 * (counts.more + counts.fewer) }

  judged == :helps and counts.more >= min_more + more_for_each_fewer * counts.fewer
}
