// Where an editor corrects a recipe.
import drafts
import editing { Draft }
import router
import ../../src/editor
import ./layout { NarrowPage }
import ./recipe_fields { RecipeFields }

view EditScreen(id: Text) at "/recipes/{id}/edit" in NarrowPage {
  live saved = await Server.editor.manuscript(id)
  live is_locked = @saved.is_locked
  var draft = Draft.of(@saved.content)
  live breaks_lock = @is_locked and @draft.ingredients.value() != @saved.content.ingredients

  // If the first review has arrived since the edit was begun, the rest of it can still be saved.
  task drop_ingredient_edits {
    restart on @breaks_lock

    if @breaks_lock { @draft.ingredients.set(@saved.content.ingredients) }
  }

  <title>"Edit {@saved.content.title}"</title>
  <h1>"Edit recipe"</h1>
  <form
    edits={edit @draft}
    key={id}
    on.submit={
      await Server.editor.update(id, form)
      router.push("/recipes/{id}")
    }
  >
    <drafts.Autosave name="edited recipe"/>
    <RecipeFields content={edit @draft} is_locked={@is_locked}/>
    <footer>
      <button
        type="button"
        on.click={
          form.reset()
          router.push("/recipes/{id}")
        }
      >
        "Cancel"
      </button>
      <button class="primary">"Save recipe"</button>
    </footer>
  </form>
}
