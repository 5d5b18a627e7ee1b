// The reviews behind one change to a recipe.
import icons { Icon }
import ../../src/recipes
import ../../src/reviews
import ./comparison { Comparison }
import ./headline { ChangeRating }
import ./layout { WidePage }
import ./review_list { Removals, ReviewPage }

// `change` is the change's id.
view ChangeScreen(
  id: Text,
  change: Text = "",
  edit page: Int = 1,
) at "/recipes/{id}/reviews" in WidePage {
  live dish = await Server.recipes.get(id)
  live listed = await Server.reviews.with_change(id, change, @page)
  live heading = @listed?.change.label() else "No such reviews"

  <title>"{@heading} · {@dish.content.title}"</title>
  <a class="back" href="/recipes/{id}#reviews"><Icon name={icons.arrow_left}/>"All reviews"</a>
  <div>
    <p class="eyebrow"><a href="/recipes/{id}">{@dish.content.title}</a></p>
    <h1><bdi>{@heading}</bdi></h1>
  </div>
  if @listed is some(list) {
    <div class="scoreboard"><ChangeRating list={list}/></div>
  } else {
    <p class="empty">"No review of this recipe has this change."</p>
  }
  <div>
    <Removals dish={@dish}/>
    if @listed is some(list) {
      <ReviewPage dish={@dish} listed={list.page} page={edit @page}/>
    }
  </div>
  if not @dish.findings.trials.is_empty() { <Comparison recipe_id={id} found={@dish.findings}/> }
}
