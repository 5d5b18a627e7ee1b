// Where an editor posts a recipe.
import drafts
import editing { Draft }
import router
import ../../share/recipe { Content }
import ../../src/account
import ../../src/editor
import ./layout { NarrowPage }
import ./recipe_fields { RecipeFields }

view PostScreen() at "/new" in NarrowPage {
  live profile = await Server.account.profile()

  <title>"Post a recipe"</title>
  <h1>"Post a recipe"</h1>
  if @profile.is_editor {
    <PostForm/>
  } else {
    <p class="alert">"Only an editor can post a recipe."</p>
  }
}

view PostForm() {
  var draft = Draft<Content>.blank().preset((edit content) => {
    content.course.set(:main)
    content.ingredients.add().id.set(0)
  })

  <form
    edits={edit @draft}
    key={1}
    on.submit={
      id = await Server.editor.post(form)
      form.reset()
      router.push("/recipes/{id}")
    }
  >
    <drafts.Autosave name="recipe"/>
    <RecipeFields content={edit @draft}/>
    <footer><button class="primary">"Post recipe"</button></footer>
  </form>
}
