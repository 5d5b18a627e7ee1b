// The recipes that a cook has saved, and their own reviews.
import ../../src/kitchen
import ./layout { WidePage }
import ./recipe_cards { RecipeCards }
import ./review_list { RatingLine }
import ./wording

view KitchenScreen() at "/kitchen" in WidePage {
  live mine = await Server.kitchen.mine()

  <title>"My kitchen"</title>
  <h1>"My kitchen"</h1>
  <section>
    <hgroup><h2>"Saved recipes"</h2><p>"Only you can see which you've saved."</p></hgroup>
    if @mine.saved.is_empty() {
      <p class="empty">"Press Save on a recipe to keep it here."</p>
    } else {
      <RecipeCards cards={@mine.saved}/>
    }
  </section>
  <section>
    <h2>"Your reviews"</h2>
    if @mine.cooked.is_empty() {
      <p class="empty">"When you've cooked a recipe, press “I made this”."</p>
    }
    <ul class="list">
      for cooked in @mine.cooked key (cooked.recipe_id, cooked.review_id) {
        <li>
          <div>
            <a href="/recipes/{cooked.recipe_id}">{cooked.title}</a>
            <small>{wording.day(cooked.written_at)}</small>
          </div>
          <RatingLine rating={cooked.rating}/>
        </li>
      }
    </ul>
  </section>
}
