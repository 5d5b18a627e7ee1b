// Plays generated steps on the server and on a plain model of NOTES.md. The two have to accept the
// same steps and show the same figures, so this also fails if the server refuses too much.
import calls { Edit, Seen }
import server/scenarios { Reply, TestClient, anonymous }
import ../share/changes { Change, replacing }
import ../share/ratings { Group, Stars, Tally }
import ../share/recipe { Content, Ingredient }
import ../share/review { Entry, NewReview }
import ./catalog
import ./editor
import ./examples { banana_bread }
import ./kitchen
import ./main { play }
import ./moderation
import ./people { invited }
import ./recipes
import ./reviewing { entry, review_ids }
import ./reviews
import ./roles { Role }

table Person | role: Role {
  ann        | :cook
  bo         | :cook
  edie       | :editor
  al         | :admin
}

// Edie posts the loaf, and Al the muffins.
type Dish = loaf | muffins
type Way = as_written | sweeter | with_oil | both

table changes_in(way: Way) -> List<Change> {
  :as_written => []
  :sweeter    => [:doubled("sugar")]
  :with_oil   => [replacing("butter", "oil")]
  :both       => [:doubled("sugar"), replacing("butter", "oil")]
}

type Part = title | summary | course | servings | minutes | method

type Action =
  | review(Stars, Way)
  | withdraw
  | remove_oldest
  | change_amount
  | change(Part)
  | set_retired(Bool)
  | power_loss

data Step { person: Person, dish: Dish, action: Action }
data Opinion { cook: Person, stars: Stars, way: Way }

data Model {
  id: Text,
  poster: Person,
  content: Content,
  opinions: List<Opinion> = [],
  changed_ingredients: List<Person> = [],
  removed: Int = 0,
  was_reviewed: Bool = false,
  revised: List<Part> = [],  // the parts that have been edited since the first review
  is_retired: Bool = false,
}

// Returns whether the step is allowed.
fn Model.apply(edit self, person: Person, action: Action) -> Bool {
  own = @opinions.find_where(it => it.cook == person)
  match action {
    :review(stars, way) => {
      if person == @poster or @changed_ingredients.has(person) { return false }
      if @is_retired and own is none { return false }
      opinion = Opinion { cook: person, stars, way }
      if own is some(at) { @opinions[at] = opinion } else { @opinions.push(opinion) }
      @was_reviewed = true
    }
    :withdraw => @opinions.retain(it => it.cook != person)
    :remove_oldest => if not @opinions.is_empty() {
      if person.role != :admin { return false }
      _ = @opinions.remove(0)
      @removed += 1
    }
    :change_amount => {
      if person.role == :cook or @was_reviewed { return false }
      @content = edited(@content, action)
      @changed_ingredients.push(person)
    }
    :change(part) => {
      if person.role == :cook { return false }
      @content = edited(@content, action)
      if @was_reviewed { @revised.push(part) }
    }
    :set_retired(is_retired) => {
      if person.role == :cook { return false }
      @is_retired = is_retired
    }
    :power_loss => {}
  }

  true
}

fn edited(content: Content, action: Action) -> Content {
  var next = content
  match action {
    :change_amount => next.ingredients[0].amount += "0"
    :change(:title) => next.title += "!"
    :change(:summary) => next.summary += "!"
    :change(:course) => next.course = if content.course == :baking { :dessert } else { :baking }
    :change(:servings) => next.servings += 1
    :change(:minutes) => next.minutes += 1
    :change(:method) => next.method += "\nStir."
    else => panic("that isn't an edit")
  }

  next
}

// Sends what a page that's up to date would, and returns whether the server accepted it.
fn is_accepted(client: TestClient, step: Step, model: Model) -> Bool {
  id = model.id
  own: Entry? = model.opinions
    .first_where(it => it.cook == step.person)
    .map(it => entry(it.stars, changes_in(it.way)))
  review_id = review_ids(client, id).first() else "gone"
  reply: Reply = match step.action {
    :review(stars, way) => {
      written = entry(stars, changes_in(way))
      if own is some(previous) {
        client.post_call(Server.reviewing.update(id, review_id, Edit.of(previous, written)))
      } else {
        client.post_call(Server.reviewing.add(id, NewReview {
          ingredients: model.content.ingredients,
          method: model.content.method,
          entry: written,
        }))
      }
    }
    :withdraw =>
      client.post_call(Server.reviewing.withdraw(id, review_id, Seen.of(own else entry(1))))
    :remove_oldest => {
      oldest = model.opinions.first() else return true
      shown = Group.all.flat_map(group => client.send(Server.reviews.list(id, group, 1)).page.items)
      item =
        shown.first_where(it => it.shown.cook == oldest.cook.name) else panic("it isn't listed")
      client.post_call(Server.moderation.remove_review(id, Seen.of(item.shown)))
    }
    :change_amount | :change(_) => {
      change = Edit.of(model.content, edited(model.content, step.action))
      client.post_call(Server.editor.update(id, change))
    }
    :set_retired(is_retired) => client.post_call(Server.editor.set_retired(id, is_retired))
    :power_loss => {
      scenarios.power_loss()
      scenarios.start([])
      return true
    }
  }

  expect reply.status() is 200 | 204 | 400 | 403
  reply.status() < 300
}

fn expect_shown(model: Model) {
  dish = anonymous().send(Server.recipes.get(model.id))
  expect dish.content == model.content and dish.is_locked == model.was_reviewed
  expect (dish.title_revised_at is not none) == model.revised.has(:title)
  expect (dish.summary_revised_at is not none) == model.revised.has(:summary)
  expect (dish.servings_revised_at is not none) == model.revised.has(:servings)
  expect (dish.method_revised_at is not none) == model.revised.has(:method)
  expect dish.removed_reviews == model.removed and dish.review_count == model.opinions.size

  found = dish.findings
  expect found.headline == model.tally(:as_written)
  tried = [Way.sweeter, :with_oil].filter(way => model.tally(way).cooks > 0)
  trials = found.trials.sorted_by(it => it.change.label())
  expect trials.map(it => (it.change, it.tally))
    == tried.map(way => (changes_in(way)[0], model.tally(way)))

  card = anonymous().send(Server.catalog.list()).items.first_where(it => it.id == model.id)
  expect card?.headline == if model.is_retired { none } else { some(found.headline) }
}

fn Model.tally(self, way: Way) -> Tally {
  group = @opinions.filter(it => it.way == way)
  Tally { cooks: group.size, stars: group.sum(it => Int(it.stars)) }
}

type Steps = List<Step> where 12 <= it.size <= 30

test "the server agrees with a plain model of its rules" (steps: Steps) with scenarios {
  set_time_limit(5m)
  play(() => {
    clients = Person.all.map(person => invited(person.name, person.role).0)
    var models = [Person.edie, :al].map(poster => {
      content = banana_bread()
      Model { id: clients[Int(poster)].send(Server.editor.post(content)), poster, content }
    })

    for step in steps {
      (client, at) = (clients[Int(step.person)], Int(step.dish))
      accepted = is_accepted(client, step, models[at])
      allowed = models[at].apply(step.person, step.action)
      expect accepted == allowed
      for model in models { expect_shown(model) }
      reviewed = models.filter(model => model.opinions.any(it => it.cook == step.person))
      expect client.send(Server.kitchen.mine()).cooked.map(it => it.recipe_id).sorted()
        == reviewed.map(it => it.id)
    }
  })
}
