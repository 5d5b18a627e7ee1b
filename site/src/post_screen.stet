// Where an editor posts a recipe, from scratch or as a new version of another.
import drafts
import editing { Draft }
import router
import ../../share/changes { Change }
import ../../share/recipe { Content, Ingredients }
import ../../share/versions
import ../../src/account
import ../../src/editor
import ../../src/recipes
import ./layout { NarrowPage }
import ./recipe_fields { RecipeFields }

view PostScreen() at "/new" in NarrowPage {
  live profile = await Server.account.profile()

  <title>"Post a recipe"</title>
  <h1>"Post a recipe"</h1>
  if @profile.is_editor {
    <PostForm/>
  } else {
    <p class="alert">"Only an editor can post a recipe."</p>
  }
}

view PostForm() {
  var draft = Draft<Content>.blank().preset((edit content) => {
    content.course.set(:main)
    content.ingredients.add().id.set(0)
  })

  <form
    edits={edit @draft}
    key={1}
    on.submit={
      id = await Server.editor.post(form)
      form.reset()
      router.push("/recipes/{id}")
    }
  >
    <drafts.Autosave name="recipe"/>
    <RecipeFields content={edit @draft}/>
    <footer><button class="primary">"Post recipe"</button></footer>
  </form>
}

// `adopt` is the id of a change to start from.
view NewVersionScreen(id: Text, adopt: Text = "") at "/recipes/{id}/new-version" in NarrowPage {
  live original = await Server.editor.manuscript(id)
  live dish = await Server.recipes.get(id)
  live adopted = @dish.findings.trials.first_where(trial => trial.change.id() == adopt)?.change
  var draft = Draft<Content>.blank()
    .preset((edit content) => content.set(starting_point(@original.content, @adopted)))

  <title>"Post a new version"</title>
  <hgroup>
    <h1>"Post a new version"</h1>
    <p>"It starts with no reviews, and “{@original.content.title}” keeps its own."</p>
  </hgroup>
  if @adopted is some(change) {
    <p class="alert success">
      <span>
        "You're adopting “"
        <bdi>{change.label()}</bdi>
        "”. Check that both the ingredients and the method say so."
      </span>
    </p>
  }
  <form
    edits={edit @draft}
    key="{id} {adopt}"
    on.submit={
      new_id = await Server.editor.post_version(id, form)
      form.reset()
      router.push("/recipes/{new_id}")
    }
  >
    <drafts.Autosave name="version {adopt}"/>
    <RecipeFields content={edit @draft}/>
    <footer><button class="primary">"Post new version"</button></footer>
  </form>
}

fn starting_point(original: Content, adopted: Change?) -> Content {
  change = adopted else return original

  // Leaving out the only ingredient wouldn't make a recipe.
  ingredients = Ingredients.of(versions.adopt(change, original.ingredients)) else return original
  Content { ..original, ingredients }
}
