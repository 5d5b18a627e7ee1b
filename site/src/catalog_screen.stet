// The first screen, where people find a recipe, and the editors' list of retired ones.
import extra/data_table/pagination { Pagination }
import ../../share/recipe { Course }
import ../../share/search { words_of }
import ../../src/catalog { Order }
import ../../src/editor
import ./layout { WidePage }
import ./recipe_cards { RecipeCards }

view CatalogScreen(
  edit search: Text = "",
  edit course: Course? = none,
  edit order: Order = :newest,
  edit page: Int = 1,
) at "/" in WidePage {
  live found =
    await Server.catalog.list(search: @search, course: @course, order: @order, page: @page)

  <div class="masthead">
    <h1>"Rated by cooks who " <em>"followed the recipe."</em></h1>
    <p>
      "Changed something? Tell us what. We compare each change with the original, and list the ones that seem to help."
    </p>
  </div>
  <div class="filters" role="search">
    <input
      type="search"
      aria-label="Search"
      placeholder="Search by dish or ingredient"
      value={edit @search}
      on.input={@page = 1}
    />
    <select aria-label="Course" value={edit @course} on.change={@page = 1}>
      <option value="">"All courses"</option>
      for choice in Course.all { <option value={choice.name}>{choice.label}</option> }
    </select>
    <select aria-label="Order" value={edit @order} on.change={@page = 1}>
      for choice in Order.all { <option value={choice.name}>{label_of(choice)}</option> }
    </select>
  </div>
  if not @found.items.is_empty() {
    <h2 class="sr-only">"Recipes"</h2>
    <RecipeCards cards={@found.items}/>
  } else if words_of(@search).is_empty() and @course is none {
    <p class="empty">"No recipes have been posted yet."</p>
  } else {
    <p class="empty">"No recipe matches that."</p>
  }
  if @found.last > 1 {
    <Pagination page={@found.number} page_count={@found.last} on.change={@page = value}/>
  }
}

table label_of(order: Order) -> Str {
  :newest      => "Newest"
  :top_rated   => "Top rated"
  :needs_cooks => "Needs cooks"
}

view RetiredScreen() at "/retired" in WidePage {
  live cards = await Server.editor.retired()

  <title>"Retired recipes"</title>
  <hgroup>
    <h1>"Retired recipes"</h1>
    <p>"These are off the list and take no new reviews, but their links still work."</p>
  </hgroup>
  if @cards.is_empty() { <p class="empty">"No recipe has been retired."</p> }
  <RecipeCards cards={@cards}/>
}
