// Where an editor corrects a recipe.
import editing { Draft }
import router
import ../../src/editor
import ./layout { NarrowPage }
import ./recipe_fields { RecipeFields }

view EditScreen(id: Text) at "/recipes/{id}/edit" in NarrowPage {
  live saved = await Server.editor.manuscript(id)
  live is_locked = @saved.is_locked
  var draft = Draft.of(@saved.content)

  // If the first review arrives meanwhile, the rest of the edit can still be saved.
  task drop_ingredient_edits {
    restart on @is_locked

    if @is_locked { @draft.ingredients.set(@saved.content.ingredients) }
  }

  <title>"Edit {@saved.content.title}"</title>
  <h1>"Edit recipe"</h1>
  <form
    edits={edit @draft}
    key={id}
    on.submit={
      await Server.editor.update(id, form)
      router.push("/recipes/{id}")
    }
  >
    <RecipeFields content={edit @draft} is_locked={@is_locked}/>
    <footer>
      <button type="button" on.click={router.push("/recipes/{id}")}>"Cancel"</button>
      <button class="primary">"Save recipe"</button>
    </footer>
  </form>
}
