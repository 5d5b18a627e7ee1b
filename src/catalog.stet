// The list of recipes on the first screen.
import text_search
import ../share/ratings { Tally, min_cooks }
import ../share/recipe { Content, Course }
import ../share/search { words_of }
import ./access
import ./findings { Trial }
import ./paging { Paged }
import ./state { Recipe, State }

pub data Card {
  key id: Text,
  title: Text,
  course: Course,
  minutes: Int,
  photo_id: Text?,
  headline: Tally,
  best_change: Trial?,
}

pub type Order = newest | top_rated | needs_cooks

const page_size = 12

export query list(
  db: State,
  search: Text = "",
  course: Course? = none,
  order: Order = :newest,
  page: Int = 1,
) -> Paged<Card> by anyone {
  claim succeeds and every shown in result.items { is_accurate(shown, db) }

  words = words_of(search)
  var cards = access.listed_recipes(db)
    .filter(
      ((_, saved)) => (course is none or course == saved.content.course)
        and mentions(saved.content, words)
    )
    .map(((id, saved)) => card(db, id, saved))
  match order {
    :newest => {}
    :top_rated => cards.sort_by(it => rank(it.headline))
    :needs_cooks => cards.sort_by(it => it.headline.cooks)
  }

  paging.page_of(cards, page, page_size)
}

pub fn card(db: State, id: Str, saved: Recipe) -> Card {
  claim result.id == id and result.title == saved.content.title
  claim is_accurate(result, db)

  found = findings.of(access.ratings_of(db, id))
  best_change = found.trials.first_where(trial => trial.verdict == :helps)
  proof findings.first_that_helps_is_best(found, db.saved_ratings(id))
  Card {
    id,
    title: saved.content.title,
    course: saved.content.course,
    minutes: saved.content.minutes,
    photo_id: saved.photo?.id,
    headline: found.headline,
    best_change,
  }
}

// A card has its own recipe's headline rating, and the best of the changes that seem to help it.
pub spec fn is_accurate(shown: Card, db: State) -> Bool {
  all = db.saved_ratings(shown.id)
  findings.is_headline(shown.headline, all)
    and findings.is_best(shown.best_change, all, shown.headline)
}

// Each word has to be in the title or in an ingredient's name.
fn mentions(content: Content, words: [Text]) -> Bool {
  text = text_search.fold("{content.title} {content.ingredients.map(it => it.name).join(" ")}")
  words.all(word => text.contains(word))
}

// The lowest comes first. One cook's five stars don't put a recipe above those that many have made.
fn rank(headline: Tally) -> (Bool, Int, Int) {
  (headline.cooks < min_cooks, -(headline.tenths() else 0), -headline.cooks)
}
