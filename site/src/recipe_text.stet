// The recipe as it was written.
import ../../src/recipes { RecipePage }

pub view IngredientList(dish: RecipePage) {
  <section class="stack">
    <h2>"Ingredients"</h2>
    <ul class="ingredients">
      for ingredient in dish.content.ingredients {
        <li>
          <strong>{ingredient.amount}</strong>
          <div><span>{ingredient.name}</span></div>
        </li>
      }
    </ul>
  </section>
}

pub view MethodSteps(dish: RecipePage) {
  steps = dish.content.method.lines().filter(line => not line.is_blank())

  <section class="stack">
    <h2>"Method"</h2>
    <ol class="steps">
      for at, step in steps key at { <li>{step}</li> }
    </ol>
  </section>
}
