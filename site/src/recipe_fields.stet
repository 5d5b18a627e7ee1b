// The fields of a recipe, for the forms that post one and edit one.
import editing { Draft }
import icons { Icon }
import extra/sortable { Sortable }
import ../../share/recipe { Content, Course, Ingredient, Ingredients }
import ./layout { Field }
import ./set_aside { LockedIngredients }

pub view RecipeFields(edit content: Draft<Content>, locked: Ingredients? = none) {
  <Field label="Title" value={edit @content.title} required/>
  <div>
    <label>"Introduction" <textarea rows="2" value={edit @content.summary}></textarea></label>
  </div>
  <div class="figures">
    <div>
      <label>
        "Course"
        <select value={edit @content.course}>
          for course in Course.all { <option value={course.name}>{course.label}</option> }
        </select>
      </label>
    </div>
    <Field label="Serves" inputmode="numeric" value={edit @content.servings} required/>
    <Field label="Minutes" inputmode="numeric" value={edit @content.minutes} required/>
  </div>
  if locked is some(ingredients) {
    <LockedIngredients locked={ingredients} rows={@content.ingredients}/>
  } else {
    <IngredientRows content={edit @content}/>
  }
  <hgroup>
    <h2>"Method"</h2><p>"Put each step on a line of its own. They're numbered for you."</p>
  </hgroup>
  <div>
    <textarea class="method" aria-label="Method" value={edit @content.method} required></textarea>
  </div>
}

view IngredientRows(edit content: Draft<Content>) {
  live ids = @content.ingredients.map(id_of)

  fn add_row() {
    id = Random.below(1 << 50)
    @content.ingredients.add().id.set(id)
    Window.focus("amount-{id}")
  }

  <hgroup>
    <h2>"Ingredients"</h2>
    <p>"Check these carefully. The first review locks them for good."</p>
  </hgroup>
  <Sortable
    class="ingredient-rows"
    items={@ids}
    id={id => id}
    name={id => "ingredient {(@ids.find(id) else 0) + 1}"}
    label="Ingredients"
    by_handle_only
    on.move={@content.ingredients.insert(
      value.to.index,
      @content.ingredients.remove(value.from.index),
    )}
  >
    view row(id) {
      at = @ids.find(id) else return
      <IngredientRow
        ingredient={edit @content.ingredients[at]}
        number={at + 1}
        is_only_one={@ids.size == 1}
        on.remove={@content.ingredients.retain(other => id_of(other) != id)}
      />
    }
  </Sortable>
  <div>
    <button type="button" on.click={add_row()}><Icon name={icons.plus}/>"Add an ingredient"</button>
  </div>
}

fn id_of(row: Draft<Ingredient>) -> Int { row.id.value() else panic("every row is given an id") }

view IngredientRow(edit ingredient: Draft<Ingredient>, number: Int, is_only_one: Bool, on.remove) {
  <div class="ingredient">
    <div>
      <input
        id="amount-{id_of(@ingredient)}"
        aria-label="Amount {number}"
        placeholder="Amount"
        value={edit @ingredient.amount}
      />
    </div>
    <div>
      <input
        aria-label="Ingredient {number}"
        placeholder="Ingredient"
        value={edit @ingredient.name}
      />
    </div>
    <button
      type="button"
      class="ghost icon"
      aria-label="Remove ingredient {number}"
      disabled={is_only_one}
      on.click={on.remove()}
    >
      <Icon name={icons.x}/>
    </button>
  </div>
}
