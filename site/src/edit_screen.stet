// Where an editor corrects a recipe.
import drafts
import editing { Draft }
import router
import ../../src/editor
import ./layout { CancelButton, NarrowPage }
import ./recipe_fields { RecipeFields }
import ./set_aside

view EditScreen(id: Text) at "/recipes/{id}/edit" in NarrowPage {
  live saved = await Server.editor.manuscript(id)
  live locked = if @saved.is_locked { some(@saved.content.ingredients) } else { none }
  var draft = Draft.of(@saved.content)
  live stand_in = set_aside.stand_in(@locked, on.replace: @draft.ingredients = value)

  <title>"Edit {@saved.content.title}"</title>
  <h1>"Edit recipe"</h1>
  <form
    edits={edit @draft}
    key={id}
    on.submit={
      @stand_in.swap_in(@draft.ingredients)
      await Server.editor.update(id, form)
      form.reset()
      router.push("/recipes/{id}")
    }
  >
    <drafts.Autosave name="edited recipe"/>
    <RecipeFields content={edit @draft} locked={@locked}/>
    <footer>
      <CancelButton recipe_id={id}/>
      <button class="primary">"Save recipe"</button>
    </footer>
  </form>
}
