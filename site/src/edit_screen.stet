// Where an editor corrects a recipe.
import drafts
import editing { Draft }
import router
import ../../share/recipe { Ingredients }
import ../../src/editor
import ./layout { CancelButton, NarrowPage }
import ./recipe_fields { RecipeFields }

view EditScreen(id: Text) at "/recipes/{id}/edit" in NarrowPage {
  live saved = await Server.editor.manuscript(id)
  live locked = if @saved.is_locked { some(@saved.content.ingredients) } else { none }
  var draft = Draft.of(@saved.content)

  // If the first review has arrived since the edit was begun, the typed ingredients stay in the
  // draft, so that they last as long as it does. The locked ones stand in just while Save reads it.
  var held_back: Draft<Ingredients>? = none

  // This is a task because a press that's stopped, as by a blank title, ends its handler at once.
  task put_back {
    restart on @held_back

    if @held_back is some(typed) {
      @draft.ingredients = typed
      @held_back = none
    }
  }

  <title>"Edit {@saved.content.title}"</title>
  <h1>"Edit recipe"</h1>
  <form
    edits={edit @draft}
    key={id}
    on.submit={
      if @locked is some(ingredients) {
        @held_back = @draft.ingredients
        @draft.ingredients.set(ingredients)
      }

      await Server.editor.update(id, form)
      form.reset()
      router.push("/recipes/{id}")
    }
  >
    <drafts.Autosave name="edited recipe"/>
    <RecipeFields content={edit @draft} locked={@locked}/>
    <footer>
      <CancelButton recipe_id={id}/>
      <button class="primary">"Save recipe"</button>
    </footer>
  </form>
}
