// If the first review arrives during an edit, it locks the ingredients, and those that the editor
// has typed are set aside. They stay in the draft, so that they can be read for as long as it
// lasts, but they aren't saved.
import editing { Draft }
import icons { Icon }
import ../../share/recipe { Ingredients }

// Save reads the whole draft, so the locked ingredients have to stand in for the typed rows just
// while it does. `on.replace` gives the draft its rows, first the locked and then the typed again.
pub helper stand_in(locked: Ingredients?, on.replace: Draft<Ingredients>) {
  var held_back: Draft<Ingredients>? = none

  // Call this in the handler that saves, before it reads the form.
  pub fn swap_in(typed: Draft<Ingredients>) {
    ingredients = locked else return
    @held_back = typed
    var rows = typed
    rows.set(ingredients)
    on.replace(rows)
  }

  // This is a task because a press that's stopped, as by a blank title, ends its handler at once.
  task swap_back {
    restart on @held_back

    if @held_back is some(typed) {
      on.replace(typed)
      @held_back = none
    }
  }
}

pub view LockedIngredients(locked: Ingredients, rows: Draft<Ingredients>) {
  listed = locked.map(it => it.label())
  typed = rows
    .map(row => recipe.ingredient_label(row.amount.text(), row.name.text()))
    .filter(line => not line.is_empty())

  <h2>"Ingredients"</h2>
  <p class="alert warning" role="status">
    <Icon name={icons.lock}/>
    "Someone has reviewed this recipe, so its ingredients are locked. To change them, post a new version."
  </p>
  <ul class="locked">
    for at, line in listed key at { <li>{line}</li> }
  </ul>
  if typed != listed {
    <div class="card stack set-aside">
      <strong role="alert">
        "Your changes to the ingredients were set aside, and won't be saved. Check that the method suits the locked list."
      </strong>
      <p>
        "Here's the list as you typed it. Copy it before you save, if you want it for a new version."
      </p>
      <ul>
        for at, line in typed key at { <li>{line}</li> }
      </ul>
    </div>
  }
}
