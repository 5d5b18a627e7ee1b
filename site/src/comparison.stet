// A table that sets each single change against the headline rating.
import fields
import extra/data_table
import ../../share/ratings { Tally, Verdict, min_cooks, min_lead, untried }
import ../../src/findings { Findings, Trial }
import ./change_link { ChangeLink }
import ./improvements { ConfirmedBadge }
import ./wording

// The rating and the lead are in tenths of a star.
data Line {
  id: Text,
  change: Text,
  cooks: Int,
  rating: Int?,
  lead: Int?,
  verdict: Verdict,
  is_confirmed: Bool,
  both_ways: Text,
}

Line is fields.Fields

fn line_for(trial: Trial, headline: Tally) -> Line {
  Line {
    id: trial.change.id(),
    change: trial.change.label(),
    cooks: trial.tally.cooks,
    rating: trial.tally.tenths(),
    lead: trial.tally.lead_over(headline),
    verdict: trial.verdict,
    is_confirmed: trial.is_confirmed,
    both_ways: if trial.both_ways == untried {
      "Nobody yet"
    } else {
      wording.both_ways(trial.both_ways)
    },
  }
}

pub view Comparison(recipe_id: Text, found: Findings) {
  live columns = [
    data_table.column("change", "Change"),
    data_table.column("cooks", "Cooks", numeric: true),
    data_table.column("rating", "Rating", numeric: true),
    data_table.column("lead", "Against the recipe", numeric: true),
    data_table.column("verdict", "Verdict"),
    data_table.column("both_ways", "Both ways", sortable: false),
  ]
  live lines = found.trials.map(trial => line_for(trial, found.headline))
  live table = data_table.table(@lines, line => line.id, @columns)

  <section id="comparison">
    <hgroup>
      <h2>"One change at a time"</h2>
      <p>
        "Each row counts only the cooks who made that change and no other. A verdict takes {min_cooks} cooks on each side, and a gap under {wording.average(min_lead)} stars counts as no difference. “Both ways” counts those who also made it as written, by whether they gave the change more stars than their own as-written review, the same, or fewer."
      </p>
    </hgroup>
    <data_table.Table table={@table} label="Single changes">
      view cell(line, field) {
        match field {
          "change" => <div class="name">
            <ChangeLink recipe_id={recipe_id} change_id={line.id}>{line.change}</ChangeLink>
          </div>
          "rating" => if line.rating is some(tenths) { {wording.average(tenths)} }
          "lead" => <LeadBar line={line}/>
          "verdict" => <VerdictBadge line={line}/>
          else => "{@table.cell_text(line, field)}"
        }
      }
    </data_table.Table>
    if @table.page_count > 1 { <data_table.Footer table={@table}/> }
  </section>
}

// The bar grows from the middle, and reaches the edge at the widest possible gap of four stars.
view LeadBar(line: Line) {
  if line.lead is some(lead) {
    <span class="gap gap-{line.verdict.name}">
      <span class="axis">
        <span class="bar" class.is-behind={lead < 0} style.width="{F64(lead.abs()) * 1.25}%"></span>
      </span>
      <strong>{wording.lead(lead)}</strong>
    </span>
  } else {
    <span class="muted">"Nothing to compare"</span>
  }
}

view VerdictBadge(line: Line) {
  match line.verdict {
    :helps if line.is_confirmed => <ConfirmedBadge/>
    :helps => <span class="badge success">"Seems to help"</span>
    :no_difference => <span class="badge">"No clear difference"</span>
    :hurts => <span class="badge danger">"Seems to hurt"</span>
    :too_early => <span class="badge warning">"Too early to tell"</span>
  }
}
