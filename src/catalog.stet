// The list of recipes on the first screen.
import ../share/recipe { Course }
import ./access
import ./state { Recipe, State }

pub data Card { key id: Text, title: Text, course: Course, minutes: Int }

fn card(id: Str, saved: Recipe) -> Card {
  content = saved.content
  Card { id, title: content.title, course: content.course, minutes: content.minutes }
}

export query list(db: State) -> List<Card> by anyone {
  access.listed_recipes(db).map(((id, saved)) => card(id, saved))
}
