// The changes that seem to help, which go beneath the headline rating.
import icons { Icon }
import ../../share/ratings { Tally, min_cooks, min_more, more_for_each_fewer, untried }
import ../../src/findings { Findings, Trial }
import ../../src/recipes { RecipePage }
import ./change_link { ChangeLink }
import ./wording

pub view Improvements(dish: RecipePage) {
  found = dish.findings
  helpful = found.trials.filter(trial => trial.verdict == :helps)

  <div class="stack">
    <div class="row heading">
      <h2>"Changes that seem to help"</h2>
      if not found.trials.is_empty() {
        <a href="#comparison">"Compare every change"</a>
      }
    </div>
    if helpful.is_empty() {
      <p class="muted">{why_none(found)}</p>
    } else {
      <ul class="improvements">
        for trial in helpful key trial.change {
          <Improvement recipe_id={dish.id} trial={trial} headline={found.headline}>
            if dish.may_edit {
              <a
                class="button small adopt"
                aria-label="Adopt: {trial.change.label()}"
                href="/recipes/{dish.id}/new-version?adopt={trial.change.id()}"
              >
                "Adopt"
              </a>
            }
          </Improvement>
        }
      </ul>
      <small class="muted rule">
        "A change that seems to help is Confirmed once at least {min_more} cooks who also made the recipe as written gave the change more stars, plus another {more_for_each_fewer} for each who gave it fewer."
      </small>
      if helpful.size > 1 {
        <small class="muted">"Each was tried on its own, so they may not work together."</small>
      }
    }
  </div>
}

fn why_none(found: Findings) -> Text {
  if found.trials.is_empty() { return "Nobody has tried changing just one thing yet." }
  missing = min_cooks - found.headline.cooks
  if missing > 0 {
    return "No change can be judged until the recipe has been made as written by {missing.with_noun("more cook", "more cooks")}."
  }

  "None so far. It takes a clearly better average from at least {min_cooks} cooks."
}

view Improvement(recipe_id: Text, trial: Trial, headline: Tally, children: view()) {
  lead = trial.tally.lead_over(headline) else return
  tenths = trial.tally.tenths() else return

  <li>
    <strong class="lead"><Icon name={icons.trending_up}/>{wording.lead(lead)}</strong>
    <div>
      <div class="row name">
        <h3>
          <ChangeLink recipe_id={recipe_id} change_id={trial.change.id()}>
            {trial.change.label()}
          </ChangeLink>
        </h3>
        if trial.is_confirmed {
          <ConfirmedBadge/>
        } else {
          <span class="badge">"Not confirmed yet"</span>
        }
      </div>
      <p>
        "{wording.average(tenths)} stars from {wording.cooks(trial.tally.cooks)} who changed only this"
      </p>
      if trial.both_ways != untried {
        <p class="both-ways">
          "Stars from cooks who tried both ways: {wording.both_ways(trial.both_ways)}"
        </p>
      }
    </div>
    children()
  </li>
}

pub view ConfirmedBadge() {
  <span class="badge confirmed"><Icon name={icons.check}/>"Confirmed"</span>
}
