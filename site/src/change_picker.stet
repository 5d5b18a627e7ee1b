// The changes that a cook can tick. Each ingredient has the two that are always possible, and the
// replacements that earlier cooks have tried.
import ../../share/changes { Change, Wording, replacing }
import ../../share/recipe { Food }
import ../../src/reviewing { Sheet }

pub view ChangePicker(sheet: Sheet, ticked: List<Change>, on.tick: Change, on.untick: Change) {
  live known = sheet.earlier + ticked.filter(change => not sheet.earlier.has(change))

  <div class="picker">
    for ingredient in sheet.ingredients {
      <ChangeRow
        title={ingredient.label()}
        offered={offered_for(ingredient.name, @known)}
        ticked={ticked}
        on.tick={on.tick(value)}
        on.untick={on.untick(value)}
      />
    }
    <ChangeRow
      title="Anything else"
      offered={@known.filter(change => change is :other(_))}
      ticked={ticked}
      on.tick={on.tick(value)}
      on.untick={on.untick(value)}
    />
  </div>
}

fn offered_for(name: Food, known: [Change]) -> List<Change> {
  standard: List<Change> = [:left_out(name), :doubled(name)]
  standard + known.filter(change => change is :replaced(swap) and swap.ingredient == name)
}

view ChangeRow(
  title: Text,
  offered: List<Change>,
  ticked: List<Change>,
  on.tick: Change,
  on.untick: Change,
) {
  <div class="line" role="group" aria-label={title}>
    <span>{title}</span>
    <div class="ticks">
      for change in offered key change.label() {
        <label class="tick">
          <input
            type="checkbox"
            aria-label={change.label()}
            checked={ticked.has(change)}
            on.change={if checked { on.tick(change) } else { on.untick(change) }}
          />
          {short_label(change)}
        </label>
      }
    </div>
  </div>
}

fn short_label(change: Change) -> Text {
  match change {
    :left_out(_) => "Left out"
    :doubled(_) => "Doubled"
    :replaced(swap) => "Replaced with {swap.substitute}"
    :other(words) => words
  }
}
