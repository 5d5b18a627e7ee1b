// The rating from the cooks who changed nothing, and one like it for a single change.
import ../../src/recipes { RecipePage }
import ../../src/reviews { ChangeList }
import ../../src/spread { StarCount }
import ./stars { StarRow }
import ./wording

pub view Headline(dish: RecipePage) {
  tally = dish.findings.headline
  left_out = dish.uncounted_cooks

  <div class="headline">
    if tally.tenths() is some(tenths) { <strong class="average">{wording.average(tenths)}</strong> }
    <div>
      <h2 class="eyebrow">"Made as written"</h2>
      if tally.tenths() is some(tenths) {
        <div class="large"><StarRow tenths={tenths}/></div>
        <p>"From {wording.cooks(tally.cooks)} who changed nothing"</p>
      } else {
        <p class="unrated">"Nobody has rated it as written yet"</p>
      }
      if left_out > 0 {
        <p class="muted">"Not counted: {left_out.with_commas()} who changed something"</p>
      }
    </div>
  </div>
  if tally.cooks > 0 {
    <Bars spread={dish.spread} cooks={tally.cooks} label="Ratings from cooks who changed nothing"/>
  }
}

pub view ChangeRating(list: ChangeList) {
  tally = list.tally
  left_out = list.uncounted_reviews

  <div class="headline">
    if tally.tenths() is some(tenths) { <strong class="average">{wording.average(tenths)}</strong> }
    <div>
      if tally.tenths() is some(tenths) {
        <div class="large"><StarRow tenths={tenths}/></div>
        <p>"From {wording.cooks(tally.cooks)} who changed only this"</p>
      } else {
        <p class="unrated">"Nobody has rated this change on its own yet"</p>
      }
      if left_out > 0 {
        <p class="muted">
          "Not counted: {left_out.with_noun("review", "reviews")} with other changes too"
        </p>
      }
    </div>
  </div>
  if tally.cooks > 0 {
    <Bars
      spread={list.spread}
      cooks={tally.cooks}
      label="Ratings from cooks who changed only this"
    />
  }
}

view Bars(spread: List<StarCount>, cooks: Int, label: Str) {
  <ul class="spread" aria-label={label}>
    for count in spread {
      <li>
        <span>"{count.stars} ★"</span>
        <div class="track"><div style.width="{100 * count.cooks / cooks}%"></div></div>
        <span class="count">{count.cooks.with_commas()}</span>
      </li>
    }
  </ul>
}

// The parts that may no longer be what the cooks rated.
pub view Revisions(dish: RecipePage) {
  parts = [
    ("Title", dish.title_revised_at),
    ("Introduction", dish.summary_revised_at),
    ("Servings", dish.servings_revised_at),
    ("Method", dish.method_revised_at),
  ]

  notes = parts.filter_map(((part, date)) => date.map(moment => "{part} on {wording.day(moment)}"))

  if not notes.is_empty() {
    <div class="revisions">
      <strong>"Edited after the first review:"</strong>
      <ul class="facts">
        for note in notes { <li>{note}</li> }
      </ul>
    </div>
  }
}
