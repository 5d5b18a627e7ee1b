// Plays generated steps on the server and on a plain model of NOTES.md. The two have to accept the
// same steps and show the same figures, so this also fails if the server refuses too much.
import calls { Edit, Seen }
import server/scenarios { Reply, TestClient, anonymous }
import ../share/changes { Change, replacing }
import ../share/ratings { BothWays, Group, Stars, Tally }
import ../share/recipe { Content }
import ../share/review { Entry, NewReview }
import ./catalog
import ./editor
import ./helpers/accounts { invited }
import ./helpers/examples { banana_bread, entry }
import ./helpers/steps { edit_call, review_ids, withdraw_call }
import ./kitchen
import ./main { play }
import ./moderation
import ./recipes
import ./reviewing
import ./reviews
import ./roles { Role }
import ./suggestions { Suggestion }

table Person | role: Role {
  ann        | :cook
  bo         | :cook
  edie       | :editor
  al         | :admin
}

// Edie posts the loaf, and Al the muffins.
type Dish = loaf | muffins
type Way = as_written | sweeter | with_oil | both

table changes_in(way: Way) -> List<Change> {
  :as_written => []
  :sweeter    => [:doubled("sugar")]
  :with_oil   => [replacing("butter", "oil")]
  :both       => [:doubled("sugar"), replacing("butter", "oil")]
}

type Part = title | summary | course | servings | minutes | method

// Which of their own reviews a cook means.
type Pick = oldest | newest

type Action =
  | review(Stars, Way)
  | edit_review(Pick, Stars, Way)
  | withdraw(Pick)
  | remove_oldest
  | change_amount
  | change(Part)
  | set_retired(Bool)
  | power_loss

data Step { person: Person, dish: Dish, action: Action }
data Opinion { cook: Person, stars: Stars, way: Way }

data Model {
  id: Text,
  poster: Person,
  content: Content,
  opinions: List<Opinion> = [],
  changed_ingredients: List<Person> = [],
  removed: Int = 0,
  was_reviewed: Bool = false,
  revised: List<Part> = [],  // the parts that have been edited since the first review
  is_retired: Bool = false,
}

fn Model.find(self, person: Person, pick: Pick) -> Int? {
  match pick {
    :oldest => @opinions.find_where(it => it.cook == person)
    :newest => @opinions.find_last_where(it => it.cook == person)
  }
}

fn Model.stars(self, person: Person, way: Way) -> Stars? {
  @opinions.first_where(it => it.cook == person and it.way == way)?.stars
}

// With four ways, nobody reaches the limit of ten.
fn Model.may_add(self, person: Person) -> Bool {
  person != @poster and not @changed_ingredients.has(person) and not @is_retired
}

// Returns whether the step is allowed.
fn Model.apply(edit self, person: Person, action: Action) -> Bool {
  match action {
    :review(stars, way) => {
      if not @may_add(person) or @stars(person, way) is not none { return false }
      @opinions.push(Opinion { cook: person, stars, way })
      @was_reviewed = true
    }
    :edit_review(pick, stars, way) => if @find(person, pick) is some(at) {
      if @opinions[at].way != way and @stars(person, way) is not none { return false }
      @opinions[at] = Opinion { cook: person, stars, way }
    }
    :withdraw(pick) => if @find(person, pick) is some(at) { _ = @opinions.remove(at) }
    :remove_oldest => if not @opinions.is_empty() {
      if person.role != :admin { return false }
      _ = @opinions.remove(0)
      @removed += 1
    }
    :change_amount => {
      if person.role == :cook or @was_reviewed { return false }
      @content = edited(@content, action)
      @changed_ingredients.push(person)
    }
    :change(part) => {
      if person.role == :cook { return false }
      @content = edited(@content, action)
      if @was_reviewed { @revised.push(part) }
    }
    :set_retired(is_retired) => {
      if person.role == :cook { return false }
      @is_retired = is_retired
    }
    :power_loss => {}
  }

  true
}

fn edited(content: Content, action: Action) -> Content {
  var next = content
  match action {
    :change_amount => next.ingredients[0].amount += "0"
    :change(:title) => next.title += "!"
    :change(:summary) => next.summary += "!"
    :change(:course) => next.course = if content.course == :baking { :dessert } else { :baking }
    :change(:servings) => next.servings += 1
    :change(:minutes) => next.minutes += 1
    :change(:method) => next.method += "\nStir."
    else => panic("that isn't an edit")
  }

  next
}

// The id of the review that the cook means, and what's in it.
fn picked(client: TestClient, person: Person, pick: Pick, model: Model) -> (Text, Entry)? {
  opinion = model.opinions[try model.find(person, pick)]
  ids = review_ids(client, model.id)
  (
    ids[if pick == :newest { 0 } else { ids.size - 1 }],
    entry(opinion.stars, changes_in(opinion.way)),
  )
}

// Sends what a page that's up to date would, and returns whether the server accepted it.
fn is_accepted(client: TestClient, step: Step, model: Model) -> Bool {
  id = model.id
  reply: Reply = match step.action {
    :review(stars, way) => client.post_call(Server.reviewing.add(id, NewReview {
      ingredients: model.content.ingredients,
      method: model.content.method,
      entry: entry(stars, changes_in(way)),
    }))
    :edit_review(pick, stars, way) => {
      (review_id, previous) = picked(client, step.person, pick, model) else return true
      client.post_call(edit_call(id, review_id, previous, entry(stars, changes_in(way))))
    }
    :withdraw(pick) => {
      (review_id, previous) = picked(client, step.person, pick, model) else ("gone", entry(1))
      client.post_call(withdraw_call(id, review_id, previous))
    }
    :remove_oldest => {
      oldest = model.opinions.first() else return true
      shown = Group.all.flat_map(group => client.send(Server.reviews.list(id, group, 1)).page.items)
      item = shown.first_where(
        it => it.shown.cook == oldest.cook.name
          and it.shown.rating.changes == changes_in(oldest.way)
      ) else panic("it isn't listed")
      client.post_call(Server.moderation.remove_review(id, Seen.of(item.shown)))
    }
    :change_amount | :change(_) => {
      change = Edit.of(model.content, edited(model.content, step.action))
      client.post_call(Server.editor.update(id, change))
    }
    :set_retired(is_retired) => client.post_call(Server.editor.set_retired(id, is_retired))
    :power_loss => {
      scenarios.power_loss()
      scenarios.start([])
      return true
    }
  }

  expect reply.status() is 200 | 204 | 400 | 403
  reply.status() < 300
}

fn expect_shown(model: Model) {
  dish = anonymous().send(Server.recipes.get(model.id))
  expect dish.content == model.content and dish.is_locked == model.was_reviewed
  expect (dish.title_revised_at is not none) == model.revised.has(:title)
  expect (dish.summary_revised_at is not none) == model.revised.has(:summary)
  expect (dish.servings_revised_at is not none) == model.revised.has(:servings)
  expect (dish.method_revised_at is not none) == model.revised.has(:method)
  expect dish.removed_reviews == model.removed and dish.review_count == model.opinions.size

  expect dish.uncounted_cooks == Person.all.count(person => {
    model.find(person, :oldest) is not none and model.stars(person, :as_written) is none
  })

  found = dish.findings
  expect found.headline == model.tally(:as_written)
  tried = [Way.sweeter, :with_oil].filter(way => model.tally(way).cooks > 0)
  trials = found.trials.sorted_by(it => it.change.label())
  expect trials.map(it => (it.change, it.tally))
    == tried.map(way => (changes_in(way)[0], model.tally(way)))
  expect trials.map(it => (it.both_ways, it.is_confirmed))
    == tried.map(way => (model.both_ways(way), model.is_confirmed(way)))

  card = anonymous().send(Server.catalog.list()).items.first_where(it => it.id == model.id)
  expect card?.headline == if model.is_retired { none } else { some(found.headline) }
  for way in [Way.sweeter, :with_oil] { expect_listed(model, way) }
}

// A change's list has every review with that change, and its figures are of those with no other.
// With three cooks who may review, it never needs a second page.
fn expect_listed(model: Model, way: Way) {
  change = changes_in(way)[0]
  found = anonymous().send(Server.reviews.with_change(model.id, change.id(), 1))
  expect (found is not none) == model.opinions.any(it => it.way == way or it.way == :both)
  list = found else return
  shown = list.page.items.map(
    it => (it.shown.cook, it.shown.rating.stars, it.shown.rating.changes, it.as_written_stars)
  )
  expected = model.opinions.reversed().filter(it => it.way == way or it.way == :both).map(it => {
    own = if it.way == way { model.stars(it.cook, :as_written) } else { none }
    (Text(it.cook.name), it.stars, changes_in(it.way), own)
  })

  expect shown == expected
  expect list.change == change and list.tally == model.tally(way)
  expect list.uncounted_reviews == model.tally(:both).cooks
  expect list.spread.map(it => it.cooks)
    == [5, 4, 3, 2, 1].map(stars => model.opinions.count(it => it.way == way and it.stars == stars))
}

fn Model.tally(self, way: Way) -> Tally {
  group = @opinions.filter(it => it.way == way)
  Tally { cooks: group.size, stars: group.sum(it => Int(it.stars)) }
}

fn Model.both_ways(self, way: Way) -> BothWays {
  gaps = Person.all.filter_map(
    cook => some(Int(try @stars(cook, way)) - (try @stars(cook, :as_written)))
  )
  BothWays {
    more: gaps.count(it => it > 0),
    same: gaps.count(it => it == 0),
    fewer: gaps.count(it => it < 0),
  }
}

fn Model.helps(self, way: Way) -> Bool {
  ratings.verdict(@tally(way), @tally(:as_written)) == :helps
}

fn Model.is_confirmed(self, way: Way) -> Bool {
  @helps(way) and @both_ways(way).more >= 4 + 2 * @both_ways(way).fewer
}

// If both changes would do, their order decides, which src/suggestions.tests covers.
fn Model.fair_suggestions(self, person: Person) -> List<Suggestion> {
  if not @may_add(person) or @find(person, :oldest) is none { return [] }
  if @stars(person, :as_written) is none { return [:as_written] }
  [Way.sweeter, :with_oil]
    .filter(way => @helps(way) and not @is_confirmed(way) and @stars(person, way) is none)
    .map(way => Suggestion.change(changes_in(way)[0]))
}

fn expect_own_shown(client: TestClient, person: Person, model: Model) {
  dish = client.send(Server.recipes.get(model.id))
  own = model.opinions.filter(it => it.cook == person).reversed()
  expect dish.my_reviews.map(it => (it.rating.stars, it.rating.changes))
    == own.map(it => (it.stars, changes_in(it.way)))
  expect (dish.review_refusal is none) == model.may_add(person)
  fair = model.fair_suggestions(person)
  expect if dish.suggestion is some(next) { fair.has(next) } else { fair.is_empty() }
}

// Most steps aren't reviews, so a run begins with some of the loaf.
type Opening = List<Opinion> where it.size <= 12
type Steps = List<Step> where 12 <= it.size <= 30

test "the server agrees with a plain model of its rules" (opening: Opening, steps: Steps)
    with scenarios {
  set_time_limit(5m)
  play(() => {
    clients = Person.all.map(person => invited(person.name, person.role).0)
    var models = [Person.edie, :al].map(poster => {
      content = banana_bread()
      Model { id: clients[Int(poster)].send(Server.editor.post(content)), poster, content }
    })

    first_steps =
      opening.map(it => Step { person: it.cook, dish: :loaf, action: :review(it.stars, it.way) })
    for step in first_steps + steps {
      (client, at) = (clients[Int(step.person)], Int(step.dish))
      accepted = is_accepted(client, step, models[at])
      allowed = models[at].apply(step.person, step.action)
      expect accepted == allowed
      for model in models { expect_shown(model) }
      expect_own_shown(client, step.person, models[at])
      reviewed = models.flat_map(
        model => model.opinions.filter(it => it.cook == step.person).map(_ => model.id)
      )
      expect client.send(Server.kitchen.mine()).cooked.map(it => it.recipe_id).sorted() == reviewed
    }
  })
}
