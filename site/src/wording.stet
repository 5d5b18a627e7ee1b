// How figures are put into words.
import locale
import time

pub fn minutes(total: Int) -> Text {
  (hours, rest) = (total / 60, total % 60)
  if hours == 0 { "{rest} min" } else if rest == 0 { "{hours} hr" } else { "{hours} hr {rest} min" }
}

expect [45, 60, 135].map(minutes) == ["45 min", "1 hr", "2 hr 15 min"]

pub fn day(moment: Moment) -> Text {
  locale.date(locale.local_date(moment) else time.date(moment))
}

pub fn average(tenths: Int) -> Text { "{tenths / 10}.{tenths % 10}" }

pub fn cooks(count: Int) -> Text { count.with_noun("cook", "cooks") }
