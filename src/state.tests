// These tests break each rule in `State.rules` on purpose. The mutations never do, so nothing else
// would notice if a rule were weakened or removed.
import ../share/recipe { Food, Method, Title }
import ./helpers/examples { bread_row }

const yesterday = Moment.epoch() + 24h
const today = yesterday + 24h

fn reviewed(made: List<changes.Change> = []) -> Review {
  Review { rating: Rating { stars: 4, changes: made }, comment: "", written_at: Moment.epoch() }
}

// Edie has posted six recipes. Ann has reviewed four, and two more cooks have reviewed the busy
// one, twice each. Bo has changed the ingredients of the reworked one.
fn example() -> State {
  var db = State {}, revised = bread_row()
  for part in DatedPart.all { set_date(edit revised, part, yesterday) }
  db.recipes.insert("new", bread_row())
  db.recipes.insert("reworked", Recipe { ..bread_row(), ingredient_editor_ids: ["bo"] })
  db.recipes.insert("old", bread_row())
  db.recipes.insert("busy", Recipe { ..bread_row(), removed_reviews: 5 })
  db.recipes.insert("revised", revised)
  db.recipes.insert("retired", Recipe { ..bread_row(), is_retired: true })
  for id in ["old", "busy", "revised", "retired"] {
    db.reviews.insert((id, "ann", "1"), reviewed())
    db.locks.insert(id, Moment.epoch())
  }

  for cook_id in ["al", "bo"] {
    db.reviews.insert(("busy", cook_id, "1"), reviewed())
    db.reviews.insert(("busy", cook_id, "2"), reviewed([:doubled("sugar"), :left_out("walnuts")]))
  }

  db
}

// Returns whether the rules let `user_id` make this edit to the example.
fn is_allowed(user_id: Str, role: Int = 0, make_edit: fn(edit State)) -> Bool {
  before = example()
  var after = copy before, tx = saved_state.fake_tx(user_id, today, role)
  make_edit(edit after)
  saved_state.run_rules(before, after, edit tx)
  tx.broken_rule is none  // It's an Error, whose text() is the rule's message, or else its name.
}

test "only editors can set someone else's name" {
  expect is_allowed("ann", current => current.names.put("ann", "Ann"))
  expect not is_allowed("bo", current => current.names.put(each("ann", "cy"), "Ann"))
  expect is_allowed("bo", Role.editor.rank(), current => current.names.put("cy", "Cy"))
}

test "only a cook changes the name on their reviews" {
  expect not is_allowed("edie", each(Role.all).rank(), db => db.names.put("ann", "Shill"))
}

test "only an editor can change a recipe" {
  role = each(Role.all)
  is_editor = role != :cook
  expect is_allowed("edie", role.rank(), db => db.recipes.put("other", bread_row())) == is_editor
  expect is_allowed("edie", role.rank(), db => db.recipes.remove("new")) == is_editor
}

test "a reviewed recipe keeps its ingredients, even from an admin" {
  var altered = Recipe { ..bread_row(), ingredient_editor_ids: ["al"] }
  match each(0..4) {
    0 => altered.content.ingredients[0].amount = "4"
    1 => altered.content.ingredients[0].name = "plantains"
    2 => altered.content.ingredients.swap(0, 1)
    else => _ = altered.content.ingredients.pop()
  }

  admin = Role.admin.rank()
  expect is_allowed("al", admin, db => db.recipes.put("new", altered))
  expect not is_allowed("al", admin, db => db.recipes.put("old", altered))
  expect not is_allowed("al", admin, db => db.recipes.remove("old"))
}

test "the rest of a reviewed recipe can still be edited" {
  var retitled = Recipe { ..bread_row(), title_revised_at: today }
  retitled.content.title = "Banana loaf"
  retitled.content.course = :dessert
  retitled.content.minutes = 90
  expect is_allowed("edie", Role.editor.rank(), db => db.recipes.put("old", retitled))
}

test "a review locks its recipe, for good" {
  expect not is_allowed("bo", db => db.reviews.put(("new", "bo", "1"), reviewed()))
  expect not is_allowed("al", Role.admin.rank(), db => db.locks.remove("old"))
  expect not is_allowed("ann", db => db.locks.remove("old"))
}

test "only its cook can write or alter a review" {
  fried = reviewed([:other("Fried it")])
  expect is_allowed("ann", db => db.reviews.put(("old", "ann", "1"), fried))
  expect not is_allowed(
    "al",
    Role.admin.rank(),
    db => db.reviews.put(("old", each("ann", "bo"), "1"), fried),
  )
  expect not is_allowed("edie", Role.editor.rank(), db => db.reviews.remove(("old", "ann", "1")))
}

test "nobody rates a recipe that they posted" {
  expect not is_allowed("edie", db => db.reviews.put(("old", "edie", "1"), reviewed()))
}

test "nobody rates a recipe whose ingredients they changed" {
  cook_id = each("ann", "bo")
  allowed = is_allowed(cook_id, each(Role.all).rank(), db => {
    db.reviews.put(("reworked", cook_id, "1"), reviewed())
    db.locks.put("reworked", today)
  })

  expect allowed == (cook_id == "ann")
}

test "a recipe lists just those who changed its ingredients" {
  is_changed = each(false, true)
  lists: List<List<Text>> = [[], ["al"], ["bo"], ["bo", "al"], ["bo", "cy"], ["bo", "al", "cy"]]
  allowed = lists.filter(ids => is_allowed("al", Role.admin.rank(), db => {
    _ = db.recipes.update("reworked", saved => {
      if is_changed { saved.content.ingredients[0].amount = "4" }
      saved.ingredient_editor_ids = ids
    })
  }))

  expect allowed.map(ids => ids.join(" ")) == [if is_changed { "bo al" } else { "bo" }]
}

test "a recipe starts with nobody listed as having changed its ingredients" {
  version = Recipe { ..bread_row(), based_on: "reworked", ingredient_editor_ids: ["bo"] }
  expect not is_allowed("edie", Role.editor.rank(), db => db.recipes.put("other", version))
}

fn may_report(made: List<changes.Change>) -> Bool {
  is_allowed("bo", db => db.reviews.put(("old", "bo", "1"), reviewed(made)))
}

test "a review's changes fit its recipe and each other" {
  expect may_report([:doubled("sugar"), :left_out("walnuts")])
  expect not may_report([:doubled("garlic")])
  expect not may_report([:doubled("sugar"), :left_out("sugar")])
}

test "only its cook can change a recipe box" {
  box = Private("ann", RecipeBox { recipe_ids: ["new"] })
  expect is_allowed("ann", db => db.boxes.put("ann", box))
  expect not is_allowed("al", Role.admin.rank(), db => db.boxes.put("ann", box))
  expect not is_allowed("bo", db => db.boxes.put("bo", box))
}

test "only an admin removes another's review, and it's counted" {
  (role, removed_reviews) = (each(Role.all), each(0, 1))
  allowed = is_allowed("al", role.rank(), db => {
    db.reviews.remove(("old", "ann", "1"))
    db.recipes.put("old", Recipe { ..bread_row(), removed_reviews })
  })

  expect allowed == (role == :admin and removed_reviews == 1)
}

// Returns which counts Al may leave on the busy recipe, if he removes these cooks' reviews.
fn allowed_counts(role: Role, cook_ids: [Str]) -> List<Int> {
  [0, 4, 5, 6, 7, 8, 9].filter(removed_reviews => is_allowed("al", role.rank(), db => {
    for cook_id in cook_ids { db.reviews.remove(("busy", cook_id, "1")) }
    db.recipes.put("busy", Recipe { ..bread_row(), removed_reviews })
  }))
}

test "the count of removals rises by one for each review, and never falls" {
  expect allowed_counts(each(Role.editor, :admin), []) == [5]
  expect allowed_counts(:admin, ["ann"]) == [6]
  expect allowed_counts(:admin, ["ann", "bo"]) == [7]
}

test "only an admin can count their own review as removed" {
  expect allowed_counts(:admin, ["al"]) == [5, 6]
  expect allowed_counts(:editor, ["al"]) == [5]
}

test "each of one cook's reviews counts as a removal" {
  cook_id = each("al", "bo")
  allowed = [4, 5, 6, 7, 8].filter(removed_reviews => is_allowed("al", Role.admin.rank(), db => {
    for id in ["1", "2"] { db.reviews.remove(("busy", cook_id, id)) }
    db.recipes.put("busy", Recipe { ..bread_row(), removed_reviews })
  }))

  expect if cook_id == "al" { allowed == [5, 6, 7] } else { allowed == [7] }
}

test "a cook holds one review for each way" {
  (sweeter, no_nuts) = (changes.Change.doubled("sugar"), changes.Change.left_out("walnuts"))
  id = each("1", "3")
  expect is_allowed("bo", db => db.reviews.put(("busy", "bo", id), reviewed([sweeter])))
  expect not is_allowed("bo", db => db.reviews.put(("busy", "bo", id), reviewed([
    no_nuts,
    sweeter,
  ])))
  expect not is_allowed("bo", db => db.reviews.put(("busy", "bo", each("2", "3")), reviewed()))
}

test "a cook holds at most ten reviews of a recipe" {
  count = each(10, 11)
  allowed = is_allowed("bo", db => {
    for id in 0..count {
      db.reviews.put(("old", "bo", "{id}"), reviewed([:other("Spice {id}")]))
    }
  })

  expect allowed == (count == 10)
}

test "an admin can't hide a removal behind a review of their own" {
  removed_reviews = each(6, 7)
  allowed = is_allowed("cy", Role.admin.rank(), db => {
    for cook_id in ["ann", "bo"] { db.reviews.remove(("busy", cook_id, "1")) }
    db.reviews.put(("busy", "cy", "1"), reviewed())
    db.recipes.put("busy", Recipe { ..bread_row(), removed_reviews })
  })

  expect allowed == (removed_reviews == 7)
}

test "an admin can't hide a removal behind a review in another cook's name" {
  expect not is_allowed("al", Role.admin.rank(), db => {
    db.reviews.remove(("old", "ann", "1"))
    db.reviews.put(("old", each("ann", "bo"), "2"), reviewed())
  })
}

test "a recipe starts with no removals" {
  miscounted = Recipe { ..bread_row(), removed_reviews: each(-1, 1) }
  expect not is_allowed("edie", Role.admin.rank(), db => db.recipes.put("other", miscounted))
}

test "a recipe stays in the name of whoever posted it" {
  (admin, as_al) = (Role.admin.rank(), Recipe { ..bread_row(), editor_id: "al" })
  expect is_allowed("al", admin, db => db.recipes.put("other", as_al))
  expect not is_allowed("edie", admin, db => db.recipes.put("other", as_al))
  (user_id, id) = (each("al", "edie"), each("new", "old"))
  expect not is_allowed(user_id, admin, db => db.recipes.put(id, as_al))
}

type DatedPart = title | summary | servings | method

fn rewrite(edit content: Content, part: DatedPart) {
  match part {
    :title => content.title = "Banana fritters"
    :summary => content.summary = ""
    :servings => content.servings = 12
    :method => content.method = "Fry it."
  }
}

fn set_date(edit saved: Recipe, part: DatedPart, date: Moment?) {
  match part {
    :title => saved.title_revised_at = date
    :summary => saved.summary_revised_at = date
    :servings => saved.servings_revised_at = date
    :method => saved.method_revised_at = date
  }
}

// Returns which dates Edie may leave on one part of a recipe, if she rewrites these parts.
fn allowed_dates(id: Str, part: DatedPart, rewritten: [DatedPart]) -> List<Moment?> {
  dates: List<Moment?> = [none, yesterday, today]
  dates.filter(date => is_allowed("edie", Role.editor.rank(), db => {
    _ = db.recipes.update(id, saved => {
      for edited in rewritten {
        rewrite(edit saved.content, edited)
        set_date(edit saved, edited, today)
      }

      set_date(edit saved, part, date)
    })
  }))
}

test "a reviewed recipe says when each part last changed" {
  part = each(DatedPart.all)
  expect allowed_dates(each("old", "revised"), part, [part]) == [some(today)]
  expect allowed_dates("revised", part, []) == [some(yesterday)]
  expect allowed_dates("old", part, []) == [none]
  expect allowed_dates("new", part, [part]) == [none]
}

test "edits to the other parts don't move a part's date" {
  part = each(DatedPart.all)
  others = DatedPart.all.filter(other => other != part)
  expect allowed_dates("revised", part, others) == [some(yesterday)]
  expect allowed_dates("old", part, others) == [none]
}

test "a recipe starts with no part dated" {
  var dated = bread_row()
  set_date(edit dated, each(DatedPart.all), today)
  expect not is_allowed("edie", Role.editor.rank(), db => db.recipes.put("other", dated))
}

test "only a review locks a recipe" {
  is_reviewed = each(false, true)
  allowed = is_allowed("bo", db => {
    db.locks.put("new", today)
    if is_reviewed { db.reviews.put(("new", "bo", "1"), reviewed()) }
  })

  expect allowed == is_reviewed
}

test "a retired recipe takes no new reviews, but its cooks can edit or withdraw theirs" {
  expect not is_allowed("bo", db => db.reviews.put(("retired", "bo", "1"), reviewed()))
  expect is_allowed("ann", db => db.reviews.put(("retired", "ann", "1"), reviewed([
    :doubled("sugar"),
  ])))
  expect is_allowed("ann", db => db.reviews.remove(("retired", "ann", "1")))
}

test "a recipe isn't given a title, a method or an ingredient that looks blank" {
  (id, part) = (each("new", "other"), each(0..3))
  for (words, is_seen) in [("\u{200b}", false), (" \u{2060} \u{1}", false), ("\u{200b}a", true)] {
    var altered = bread_row()
    match part {
      0 => altered.content.title = Title(words)
      1 => altered.content.method = Method(words)
      else => {
        altered.content.ingredients[5].name = Food(words)
        if id == "new" { altered.ingredient_editor_ids = ["edie"] }
      }
    }

    expect is_allowed("edie", Role.editor.rank(), db => db.recipes.put(id, altered)) == is_seen
  }
}

test "a recipe lists each ingredient once" {
  id = each("new", "other")
  editors: List<Text> = if id == "new" { ["edie"] } else { [] }
  var altered = Recipe { ..bread_row(), ingredient_editor_ids: editors }
  altered.content.ingredients[5].name = each("butter", " BUTTER")
  expect not is_allowed("edie", Role.editor.rank(), db => db.recipes.put(id, altered))
}
