// The questions that a review answers.
import editing { Draft }
import ../../share/review { Cooking, Entry }
import ../../src/reviewing { Sheet }
import ./change_picker { ChangePicker }
import ./new_change { Question }

const star_words: List<Text> = [
  "Wouldn't make it again",
  "Disappointing",
  "Fine",
  "Very good",
  "A keeper",
]

pub view ReviewFields(edit entry: Draft<Entry>, sheet: Sheet, on.ask: Question) {
  <StarPicker entry={edit @entry}/>
  <fieldset>
    <legend>"Did you follow the recipe?"</legend>
    <div class="answers">
      <label class="answer">
        <input
          type="radio"
          aria-label="I made it as written"
          name="cooking"
          value="as_written"
          checked={edit @entry.cooking}
        />
        <span>
          <strong>"I made it as written"</strong><small>"Nothing added, swapped or left out"</small>
        </span>
      </label>
      <label class="answer">
        <input
          type="radio"
          aria-label="I changed something"
          name="cooking"
          value="changed"
          checked={edit @entry.cooking}
        />
        <span>
          <strong>"I changed something"</strong><small>"Even a small thing counts"</small>
        </span>
      </label>
    </div>
  </fieldset>
  if @entry.cooking.changed.is_on() {
    <ChangePicker entry={edit @entry} sheet={sheet} on.ask={on.ask(value)}/>
  } else {
    <p class="muted">"As written: {sheet.ingredients.map(it => it.label()).join("; ")}."</p>
  }
  <div>
    <label>
      "Anything to tell other cooks?"
      <textarea rows="3" value={edit @entry.comment}></textarea>
      <small>"Your name and your review are public."</small>
    </label>
  </div>
  if @entry.cooking.value() is some(cooking) {
    <p class="alert" role="status"><HowItCounts cooking={cooking}/></p>
  }
}

view HowItCounts(cooking: Cooking) {
  match cooking.changes() {
    [] => "Your stars will count toward the headline rating."
    [change] => <span>
      "Your stars will count toward “"
      <bdi>{change.label()}</bdi>
      "”, and not the headline rating."
    </span>
    else => "Your review will be shown, but its stars won't be counted, since nobody could tell which change made the difference."
  }
}

view StarPicker(edit entry: Draft<Entry>) {
  live given = @entry.stars.value()

  <fieldset>
    <legend>"How was it?"</legend>
    <div class="star-picker">
      for stars in 1..=5 {
        <label class="star" class.is-lit={stars <= (@given else 0)}>
          <input
            type="radio"
            aria-label={stars.with_noun("star", "stars")}
            name="stars"
            value="{stars}"
            checked={edit @entry.stars}
          />
          <span aria-hidden="true">"★"</span>
        </label>
      }
      if @given is some(stars) {
        <span class="muted star-word">{star_words[stars - 1]}</span>
      }
    </div>
  </fieldset>
}
