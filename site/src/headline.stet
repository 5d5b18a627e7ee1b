// The rating from the cooks who changed nothing, and one like it for a single change.
import ../../share/ratings { Tally }
import ../../src/recipes { RecipePage }
import ../../src/reviews { ChangeList }
import ../../src/spread { StarCount }
import ./stars { StarRow }
import ./wording

pub view Headline(dish: RecipePage) {
  uncounted = dish.uncounted_cooks

  <Score
    heading="Made as written"
    tally={dish.findings.headline}
    spread={dish.spread}
    who="who changed nothing"
    when_unrated="Nobody has rated it as written yet"
    uncounted={uncounted}
    uncounted_in_words="{uncounted.with_commas()} who changed something"
  />
}

pub view ChangeRating(list: ChangeList) {
  uncounted = list.uncounted_reviews

  <Score
    tally={list.tally}
    spread={list.spread}
    who="who changed only this"
    when_unrated="Nobody has rated this change on its own yet"
    uncounted={uncounted}
    uncounted_in_words="{uncounted.with_noun("review", "reviews")} with other changes too"
  />
}

// An average and its bars. `who` says which cooks they come from.
view Score(
  heading: Text? = none,
  tally: Tally,
  spread: List<StarCount>,
  who: Text,
  when_unrated: Text,
  uncounted: Int,
  uncounted_in_words: Text,
) {
  <div class="headline">
    if tally.tenths() is some(tenths) { <strong class="average">{wording.average(tenths)}</strong> }
    <div>
      if heading is some(words) { <h2 class="eyebrow">{words}</h2> }
      if tally.tenths() is some(tenths) {
        <div class="large"><StarRow tenths={tenths}/></div>
        <p>"From {wording.cooks(tally.cooks)} {who}"</p>
      } else {
        <p class="unrated">{when_unrated}</p>
      }
      if uncounted > 0 { <p class="muted">"Not counted: {uncounted_in_words}"</p> }
    </div>
  </div>
  if tally.cooks > 0 {
    <Bars spread={spread} cooks={tally.cooks} label="Ratings from cooks {who}"/>
  }
}

view Bars(spread: List<StarCount>, cooks: Int, label: Str) {
  <ul class="spread" aria-label={label}>
    for count in spread {
      <li>
        <span>"{count.stars} ★"</span>
        <div class="track"><div style.width="{100 * count.cooks / cooks}%"></div></div>
        <span class="count">{count.cooks.with_commas()}</span>
      </li>
    }
  </ul>
}

// The parts that may no longer be what the cooks rated.
pub view Revisions(dish: RecipePage) {
  parts = [
    ("Title", dish.title_revised_at),
    ("Introduction", dish.summary_revised_at),
    ("Servings", dish.servings_revised_at),
    ("Method", dish.method_revised_at),
  ]

  notes = parts.filter_map(((part, date)) => date.map(moment => "{part} on {wording.day(moment)}"))

  if not notes.is_empty() {
    <div class="revisions">
      <strong>"Edited after the first review:"</strong>
      <ul class="facts">
        for note in notes { <li>{note}</li> }
      </ul>
    </div>
  }
}
