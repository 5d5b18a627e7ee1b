// A grid of recipes, each with its headline rating and its most helpful change.
import ../../src/catalog { Card }
import ./cover { Cover }
import ./improvements { ConfirmedBadge }
import ./stars { StarRow }
import ./wording

pub view RecipeCards(cards: List<Card>) {
  <ul class="cards">
    for card in cards { <RecipeCard card={card}/> }
  </ul>
}

view RecipeCard(card: Card) {
  <li>
    <Cover recipe_id={card.id} photo_id={card.photo_id} course={card.course}/>
    <p class="eyebrow">"{card.course.label} · {wording.minutes(card.minutes)}"</p>
    <h3><a href="/recipes/{card.id}">{card.title}</a></h3>
    <div class="rating">
      if card.headline.tenths() is some(tenths) {
        <strong>{wording.average(tenths)}</strong>
        <StarRow tenths={tenths}/>
        <small>"{wording.cooks(card.headline.cooks)}, as written"</small>
      } else {
        <small>"Not yet rated as written"</small>
      }
    </div>
    if card.best_change is some(best) and best.tally.lead_over(card.headline) is some(lead) {
      <p class="best">
        "{wording.lead(lead)} "
        <bdi>{best.change.label()}</bdi>
        " ({wording.cooks(best.tally.cooks)})"
      </p>
      if best.is_confirmed { <div><ConfirmedBadge/></div> }
    }
  </li>
}
