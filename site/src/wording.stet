// How figures and advice are put into words.
import locale
import time
import ../../share/changes { Change }
import ../../share/ratings { BothWays }

pub fn minutes(total: Int) -> Text {
  (hours, rest) = (total / 60, total % 60)
  if hours == 0 { "{rest} min" } else if rest == 0 { "{hours} hr" } else { "{hours} hr {rest} min" }
}

expect [45, 60, 135].map(minutes) == ["45 min", "1 hr", "2 hr 15 min"]

pub fn day(moment: Moment) -> Text {
  locale.date(locale.local_date(moment) else time.date(moment))
}

pub fn average(tenths: Int) -> Text { "{tenths / 10}.{tenths % 10}" }

pub fn cooks(count: Int) -> Text { count.with_noun("cook", "cooks") }

pub fn stars(count: Int) -> Text { count.with_noun("star", "stars") }

pub fn way(made: [Change]) -> Text {
  if made.is_empty() { "Made it as written" } else { made.map(change => change.label()).join("; ") }
}

pub fn lead(tenths: Int) -> Text {
  sign = if tenths > 0 { "+" } else if tenths < 0 { "−" } else { "" }
  "{sign}{average(tenths.abs())}"
}

expect [12, 0, -3].map(lead) == ["+1.2", "0.0", "−0.3"]

pub fn both_ways(counts: BothWays) -> Text {
  "{counts.more.with_commas()} more, {counts.same.with_commas()} the same, {counts.fewer.with_commas()} fewer"
}

pub fn tip(change: Change) -> Text {
  match change {
    :left_out(_) => "Try leaving it out"
    :doubled(_) => "Try doubling it"
    :replaced(swap) => "Try {swap.substitute.label()} instead"
    :other(_) => change.label()
  }
}
