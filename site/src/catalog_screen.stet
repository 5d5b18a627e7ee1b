// The first screen, which lists the recipes.
import ../../src/catalog
import ./layout { WidePage }

view CatalogScreen() at "/" in WidePage {
  live cards = await Server.catalog.list()

  <h1>"Recipes"</h1>
  if @cards.is_empty() { <p class="empty">"No recipes have been posted yet."</p> }
  <ul class="list">
    for card in @cards { <li><a href="/recipes/{card.id}">{card.title}</a></li> }
  </ul>
}
