// One recipe.
import icons { Icon }
import ../../share/ratings { Group }
import ../../src/kitchen
import ../../src/recipes { RecipePage }
import ../../src/reviews
import ../../src/suggestions { Suggestion }
import ./change_link { ChangeLink }
import ./comparison { Comparison }
import ./cover { Cover }
import ./editor_menu { EditorMenu }
import ./headline { Headline, Revisions }
import ./improvements { Improvements }
import ./layout { WidePage }
import ./own_reviews { OwnReviews }
import ./photo_button { PhotoButton }
import ./recipe_text { IngredientList, MethodSteps }
import ./review_list { Reviews }
import ./wording

view RecipeScreen(
  id: Text,
  edit group: Group = :as_written,
  edit page: Int = 1,
) at "/recipes/{id}" in WidePage {
  live dish = await Server.recipes.get(id)
  live listed = await Server.reviews.list(id, @group, @page)

  <title>{@dish.content.title}</title>
  <div class="opening">
    <Introduction dish={@dish}/>
    <Cover recipe_id={id} photo_id={@dish.photo_id} course={@dish.content.course}/>
  </div>
  <div class="scoreboard">
    <Headline dish={@dish}/>
    <Revisions dish={@dish}/>
    <ReviewPrompt dish={@dish}/>
  </div>
  <Improvements dish={@dish}/>
  <div class="recipe-text">
    <IngredientList dish={@dish}/>
    <MethodSteps dish={@dish}/>
  </div>
  if not @dish.my_reviews.is_empty() { <OwnReviews dish={@dish}/> }
  if not @dish.findings.trials.is_empty() { <Comparison recipe_id={id} found={@dish.findings}/> }
  <Reviews dish={@dish} list={@listed} group={edit @group} page={edit @page}/>
}

view Introduction(dish: RecipePage) {
  content = dish.content

  <div class="introduction stack">
    <div class="row">
      <p class="eyebrow">{content.course.label}</p>
      if dish.is_retired {
        <span class="badge warning">"Retired"</span>
      }
    </div>
    <h1>{content.title}</h1>
    if not content.summary.is_blank() { <p class="summary">{content.summary}</p> }
    <ul class="facts">
      <li><Icon name={icons.clock}/>{wording.minutes(content.minutes)}</li>
      <li><Icon name={icons.users}/>"Serves {content.servings}"</li>
      <li><Icon name={icons.pen_line}/>"{dish.editor}, {wording.day(dish.posted_at)}"</li>
    </ul>
    if dish.original is some(original) {
      <p>"This is a new version of " <a href="/recipes/{original.id}">{original.title}</a> "."</p>
    }
    for version in dish.versions {
      <p>"There's a newer version: " <a href="/recipes/{version.id}">{version.title}</a> "."</p>
    }
    <div class="row">
      if dish.is_saved is some(is_saved) { <SaveButton recipe_id={dish.id} is_saved={is_saved}/> }
      if dish.may_edit {
        <EditorMenu dish={dish}/>
        <PhotoButton recipe_id={dish.id} has_photo={dish.photo_id is not none}/>
      }
    </div>
  </div>
}

view SaveButton(recipe_id: Text, is_saved: Bool) {
  <button on.click={await Server.kitchen.set_saved(recipe_id, not is_saved)}>
    if is_saved {
      <Icon name={icons.bookmark_check}/> "Saved"
    } else {
      <Icon name={icons.bookmark}/> "Save"
    }
  </button>
}

view ReviewPrompt(dish: RecipePage) {
  <div class="prompt">
    if dish.review_refusal is some(reason) {
      <p class="muted">{reason}</p>
    } else if dish.my_reviews.is_empty() {
      <a class="button primary" href="/recipes/{dish.id}/review">
        <Icon name={icons.cooking_pot}/>"I made this"
      </a>
      <small>"Rate it, and tick what you changed."</small>
    } else {
      <a class="button primary" href="/recipes/{dish.id}/review">
        <Icon name={icons.cooking_pot}/>"I made it again"
      </a>
      if dish.suggestion is some(next) { <Advice recipe_id={dish.id} next={next}/> }
    }
  </div>
}

view Advice(recipe_id: Text, next: Suggestion) {
  <small class="suggestion">
    match next {
      :as_written => "Next time, try making it as written."
      :change(change) => {
        "Next time, try just this change: “"
        <ChangeLink recipe_id={recipe_id} change_id={change.id()}>{change.label()}</ChangeLink>
        "”."
      }
    }
  </small>
}
