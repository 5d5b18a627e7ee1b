// The recipe as it was written.
import ../../src/recipes { RecipePage }
import ./wording

pub view IngredientList(dish: RecipePage) {
  helpful = dish.findings.trials.filter(trial => trial.verdict == :helps)

  <section class="stack">
    <h2>"Ingredients"</h2>
    <ul class="ingredients">
      for ingredient in dish.content.ingredients {
        <li>
          <strong>{ingredient.amount}</strong>
          <div>
            <span>{ingredient.name.label()}</span>
            for trial in helpful.filter(it => it.change.ingredient() == ingredient.name)
                key trial.change {
              <small class="tip">{wording.tip(trial.change)}</small>
            }
          </div>
        </li>
      }
    </ul>
    if dish.is_locked {
      <small class="muted">
        "This list hasn't changed since the first review, and never will."
      </small>
    }
  </section>
}

pub view MethodSteps(dish: RecipePage) {
  <section class="stack">
    <h2>"Method"</h2>
    <StepList method={dish.content.method}/>
    if dish.method_revised_at is some(moment) {
      <small class="muted">
        "The method was edited on {wording.day(moment)}, after the first review."
      </small>
    }
  </section>
}

pub view StepList(method: Text) {
  steps = method.lines().filter(line => not line.is_blank())

  <ol class="steps">
    for at, step in steps key at { <li>{step}</li> }
  </ol>
}
