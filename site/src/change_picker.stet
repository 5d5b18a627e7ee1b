// The changes that a cook can tick. Each ingredient has the two that are always possible, and the
// commonest of the replacements that earlier cooks have tried.
import editing { Draft }
import icons { Icon }
import ../../share/changes { Change }
import ../../share/recipe { Food }
import ../../share/review { Entry }
import ../../src/reviewing { Sheet }
import ./new_change { Question }

// How many earlier changes a row starts with, besides any that's ticked.
const short_row = 5

// Ticking a change unticks any other to the same ingredient, and any other spelling of it.
pub fn tick(edit entry: Draft<Entry>, change: Change) {
  entry.cooking.changed.retain(
    row => row.value() is some(other)
      and not other.clashes_with(change)
      and not other.is_same_as(change)
  )
  entry.cooking.changed.push(Draft.of(change))
}

fn ticked(entry: Draft<Entry>) -> List<Change> {
  entry.cooking.changed.filter_map(row => row.value())
}

pub view ChangePicker(edit entry: Draft<Entry>, sheet: Sheet, on.ask: Question) {
  live known = sheet.earlier + ticked(@entry).filter(change => not sheet.earlier.has(change))

  // Until the first review is in, the editor may remove an ingredient that has been ticked here.
  live orphans = ticked(@entry).filter(change => not changes.fit([change], sheet.ingredients))

  <fieldset class="picker" aria-label="What you changed">
    for change in @orphans key change {
      <ChangeRow
        entry={edit @entry}
        title="{change.ingredient()?.label() else ""} (no longer in the recipe)"
        offered={[change]}
      />
    }
    for ingredient in sheet.ingredients {
      <ChangeRow
        entry={edit @entry}
        title={ingredient.label()}
        standard={[:left_out(ingredient.name), :doubled(ingredient.name)]}
        offered={replacements_for(ingredient.name, @known)}
      >
        <button
          type="button"
          class="ghost small"
          aria-label="Replace the {ingredient.name.label()}"
          on.click={on.ask(:substitute_for(ingredient.name))}
        >
          <Icon name={icons.arrow_left_right}/>
          "Replaced…"
        </button>
      </ChangeRow>
    }
    <ChangeRow
      entry={edit @entry}
      title="Anything else"
      offered={@known.filter(change => change is :other(_))}
    >
      <button type="button" class="ghost small" on.click={on.ask(:anything_else)}>
        <Icon name={icons.plus}/>"Something else…"
      </button>
    </ChangeRow>
  </fieldset>
}

fn replacements_for(name: Food, known: [Change]) -> List<Change> {
  known.filter(change => change is :replaced(swap) and swap.ingredient == name)
}

fn shortlist(offered: [Change], chosen: [Change]) -> List<Change> {
  cut = min(short_row, offered.size)
  offered[..cut] + offered[cut..].filter(change => chosen.has(change))
}

// `offered` has the commonest first.
view ChangeRow(
  edit entry: Draft<Entry>,
  title: Text,
  standard: List<Change> = [],
  offered: List<Change>,
  children: view(),
) {
  var is_expanded = false
  live shown = if @is_expanded { offered } else { shortlist(offered, ticked(@entry)) }

  // The tabindex lets the row take the focus when its button goes.
  <div class="line" role="group" aria-label={title} tabindex="-1">
    <span>{title}</span>
    <div class="ticks">
      for change in standard + @shown key change {
        <ChangeBox entry={edit @entry} change={change}/>
      }
      if @shown.size < offered.size {
        <button type="button" class="ghost small" on.click={@is_expanded = true}>
          "Show {(offered.size - @shown.size).with_commas()} more"
        </button>
      }
      children()
    </div>
  </div>
}

view ChangeBox(edit entry: Draft<Entry>, change: Change) {
  fn untick() { @entry.cooking.changed.retain(row => row.value() != change) }

  <label class="tick">
    <input
      type="checkbox"
      form-part={edit @entry.cooking.changed}
      aria-label={change.label()}
      checked={ticked(@entry).has(change)}
      on.change={if checked { tick(edit @entry, change) } else { untick() }}
    />
    match change {
      :left_out(_) => "Left out"
      :doubled(_) => "Doubled"
      :replaced(swap) => "Replaced with {swap.substitute.label()}"
      :other(_) => <span><bdi>{change.label()}</bdi></span>
    }
  </label>
}
