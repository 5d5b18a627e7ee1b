import tasks
import test_tabs { BrowserTab, css }
import server/scenarios { anonymous, kill, start }
import ./catalog
import ./helpers/accounts { invited, joined, signed_in }
import ./helpers/crowds { well_reviewed }
import ./helpers/examples { banana_bread, bread_review, entry }
import ./helpers/steps {
  begin_review, edit_review, posted, rate, review_by, revise, withdraw_review,
}
import ./main { play }
import ./reviewing

test "neither a cook nor a visitor can post a recipe" with scenarios {
  play(() => {
    posting = Server.editor.post(banana_bread())
    expect joined("ann").send(posting) fails e and e.kind is :forbidden
    expect anonymous().send(posting) fails e and e.kind is :signed_out
  })
}

test "a recipe is posted once, even if it's sent again after a restart" with scenarios {
  play(() => {
    same_call = signed_in("admin").with_header("idempotency-key", "k1")
    id = same_call.send(Server.editor.post(banana_bread()))
    kill()
    start([])
    expect same_call.send(Server.editor.post(banana_bread())) == id
    expect anonymous().send(Server.catalog.list()).items.size == 1
  })
}

fn with_more_butter() -> Content {
  var content = banana_bread()
  content.ingredients[1].amount = "200 g"
  content
}

test "a reviewed recipe's ingredients stay locked after a withdrawal and a restart" with scenarios {
  play(() => {
    (id, ann, admin) = (posted(banana_bread()), joined("ann"), signed_in("admin"))
    rate(ann, id, 4, [])
    withdraw_review(ann, id, entry(4))
    kill()
    start([])
    expect admin.send(Server.editor.update(id, Edit.of(banana_bread(), with_more_butter()))) fails e
      and e.message.contains("its ingredients can't change")
    expect admin.send(Server.editor.delete(id, Seen.of(banana_bread()))) fails e
      and e.message.contains("can't be deleted")
  })
}

test "of a first review and an edit to the ingredients that cross, just one is saved"
    with scenarios {
  play(() => {
    (id, ann, admin) = (posted(banana_bread()), joined("ann"), signed_in("admin"))
    var calls_to_race: List<scenarios.Call> = [
      ann.new_call(Server.reviewing.add(id, bread_review(4))),
      admin.new_call(Server.editor.update(id, Edit.of(banana_bread(), with_more_butter()))),
    ]

    if each(false, true) { calls_to_race.reverse() }
    replies = tasks.map(calls_to_race, call => call.send())
    expect replies.count(reply => reply.status() < 300) == 1
    is_unaltered = admin.send(Server.editor.manuscript(id)).content == banana_bread()
    expect is_unaltered == (review_by(ann, id) is not none)
  })
}

test "a recipe isn't deleted if it has been edited since the editor looked" with scenarios {
  play(() => {
    (id, admin) = (posted(banana_bread()), signed_in("admin"))
    _ = admin.send(Server.editor.update(id, Edit.of(banana_bread(), with_more_butter())))
    expect admin.send(Server.editor.delete(id, Seen.of(banana_bread()))) fails e
      and e.message.contains("changed")
    expect admin.send(Server.editor.manuscript(id)).content == with_more_butter()
  })
}

test "two ingredients can't share an id, which the page tells their rows apart by" {
  var content = banana_bread()
  content.ingredients[1].id = content.ingredients[0].id
  expect check_ingredients_differ(content) fails e and e.message.contains("an id of its own")
}

// ## Through the page

fn fill_in_toast(tab: BrowserTab) {
  tab.type("Title", "Toast")
  tab.type("Course", "Breakfast")
  tab.type("Serves", "1")
  tab.type("Minutes", "5")
  tab.type("Method", "Toast the bread.\nButter it.")
  for at, name in ["butter", "jam", "bread"] {
    if at > 0 { tab.click("Add an ingredient") }
    tab.type("Ingredient {at + 1}", name)
  }
}

test "an editor lists ingredients, rearranges them, and posts the recipe"
    with scenarios, test_tabs {
  play(() => {
    tab = signed_in("admin").open_tab("/")
    tab.click("Post a recipe")
    fill_in_toast(tab)
    tab.click("Remove ingredient 2")
    tab.press_in(css(".ingredient-rows li:first-child > button"), "space")
    tab.press("down")
    tab.press("space")
    tab.click("Post recipe")
    expect tab.texts(css("h1")) == ["Toast"] and tab.is_visible("Breakfast")
    expect tab.texts(css(".ingredients span")) == ["bread", "butter"]
  })
}

test "an ingredient can't be listed twice" with scenarios, test_tabs {
  play(() => {
    tab = signed_in("admin").open_tab("/new")
    fill_in_toast(tab)
    tab.type("Ingredient 3", " Butter")
    tab.click("Post recipe")
    expect tab.has_text(css(".field-error"), "That's listed twice.")
  })
}

test "a cook isn't offered the form" with scenarios, test_tabs {
  play(() => {
    tab = joined("ann").open_tab("/")
    expect not tab.is_visible("Post a recipe")
    tab.visit("/new")
    expect tab.is_visible("Only an editor can post a recipe.")
  })
}

test "a review that arrives during an edit locks the ingredients, and the rest is saved"
    with scenarios, test_tabs {
  play(() => {
    id = posted(banana_bread())
    tab = signed_in("admin").open_tab("/recipes/{id}/edit")
    tab.type("Amount 2", "200 g")
    tab.type("Method", "Mix and bake.")
    rate(joined("ann"), id, 4, [])
    expect test_tabs.becomes_true(10s, () => tab.has_text(css("form"), "ingredients are locked"))
    tab.click("Save recipe")
    expect tab.texts(css(".ingredients strong"))[1] == "115 g"
    expect tab.texts(css(".steps li")) == ["Mix and bake."]
    expect tab.is_visible("The method was edited on Mar 1, 2027, after the first review.")
  })
}

test "an edit that's taken up again after the first review keeps all but its ingredients"
    with scenarios, test_tabs {
  play(() => {
    id = posted(banana_bread())
    tab = signed_in("admin").open_tab("/recipes/{id}/edit")
    if each(false, true) { tab.type("Amount 2", "200 g") } else { tab.click("Add an ingredient") }
    tab.type("Method", "Mix and bake.")
    tab.click("My kitchen")
    rate(joined("ann"), id, 4, [])
    tab.visit("/recipes/{id}/edit")
    expect tab.texts(css(".locked li")) == banana_bread().ingredients.map(it => it.label())
    tab.click("Save recipe")
    expect tab.texts(css(".steps li")) == ["Mix and bake."]
  })
}

fn set_aside(tab: BrowserTab) -> List<Text> { tab.texts(css(".set-aside li")) }

fn says_set_aside(tab: BrowserTab) -> Bool { tab.screen().contains("set aside") }

test "ingredients that the first review sets aside can be read until the edit is over"
    with scenarios, test_tabs {
  play(() => {
    id = posted(banana_bread())
    (tab, locked) = (
      signed_in("admin").open_tab("/recipes/{id}/edit"),
      banana_bread().ingredients.map(it => it.label()),
    )
    tab.type("Ingredient 2", "coconut oil")
    tab.click("Add an ingredient")
    tab.type("Amount 7", "2 tbsp")
    tab.type("Ingredient 7", "dark rum")
    tab.type("Method", "Mash with the coconut oil and rum.")
    is_away = each(false, true)
    if is_away { tab.click("My kitchen") }
    rate(joined("ann"), id, 4, [])
    if is_away { tab.back() } else { test_tabs.wait(10s) }

    for _ in 0..2 {
      expect tab.texts(css(".locked li")) == locked
      expect tab.is_visible(
        "Your changes to the ingredients were set aside, and won't be saved. Check that the method suits the locked list."
      )
      expect set_aside(tab) == [locked[0], "115 g coconut oil"] + locked[2..] + ["2 tbsp dark rum"]
      tab.reload()
    }

    ending = each("Save recipe", "Cancel", "Discard")
    tab.click(ending)
    expect not says_set_aside(tab)
    tab.visit("/recipes/{id}")
    expect tab.texts(css(".ingredients li")).size == 6 and not tab.screen().contains("dark rum")
    is_saved = ending == "Save recipe"
    expect tab.is_visible("Mash with the coconut oil and rum.") == is_saved
    expect tab.is_visible("Method on Mar 1, 2027") == is_saved
    tab.visit("/recipes/{id}/edit")
    expect tab.texts(css(".locked li")) == locked and not says_set_aside(tab)
  })
}

// A row may be left half typed, or too long to save.
table Typing | text: Text {
  nothing    | ""
  word       | "rum"
  too_long   | "m".repeat(101)
}

// Pasting is much quicker than a key at a time.
fn Typing.enter(self, tab: BrowserTab, field: Str) {
  tab.type(field, "")
  if self != :nothing { tab.paste(field, @text) }
}

type RowEdit = amount(u8, Typing) | name(u8, Typing) | add(Typing, Typing) | remove(u8)
type RowEdits = List<RowEdit> where it.size <= 4

// Makes the edit in the form, and in a list of each row's amount and name.
fn RowEdit.make(self, tab: BrowserTab, edit rows: List<(Text, Text)>) {
  match self {
    :amount(pick, typing) => {
      typing.enter(tab, "Amount {pick % rows.size + 1}")
      rows[pick % rows.size].0 = typing.text
    }
    :name(pick, typing) => {
      typing.enter(tab, "Ingredient {pick % rows.size + 1}")
      rows[pick % rows.size].1 = typing.text
    }
    :add(amount, name) => {
      tab.click("Add an ingredient")
      rows.push((amount.text, name.text))
      amount.enter(tab, "Amount {rows.size}")
      name.enter(tab, "Ingredient {rows.size}")
    }
    :remove(pick) => {
      tab.click("Remove ingredient {pick % rows.size + 1}")
      _ = rows.remove(pick % rows.size)
    }
  }
}

type Setback = reload | reopen | invalid_save | refused_save | offline_save | overtaken_save
type Setbacks = List<Setback> where it.size <= 3

test "whatever an editor had typed, it can be read after each setback, and the rest is saved" (
  edits: RowEdits,
  is_away: Bool,
  setbacks: Setbacks,
) with scenarios, test_tabs {
  set_time_limit(2m)
  play(() => {
    (id, admin) = (posted(banana_bread()), signed_in("admin"))
    var tab = admin.open_tab("/recipes/{id}/edit")
    var rows = banana_bread().ingredients.map(it => (Text(it.amount), Text(it.name)))
    for row_edit in edits { row_edit.make(tab, edit rows) }
    tab.type("Method", "Mix.")
    if is_away { tab.click("My kitchen") }
    rate(joined("ann"), id, 4, [])
    if is_away { tab.back() } else { test_tabs.wait(10s) }

    locked = banana_bread().ingredients.map(it => it.label())
    typed = rows.map(row => Text("{row.0} {row.1}".trim())).filter(line => line != "")
    expected: List<Text> = if typed == locked { [] } else { typed }
    expect set_aside(tab) == expected and says_set_aside(tab) == (typed != locked)
    for setback in setbacks {
      match setback {
        :reload => tab.reload()
        :reopen => {
          tab.close()
          tab = admin.open_tab("/recipes/{id}/edit")
        }
        :invalid_save | :refused_save => {
          title = tab.value("Title")
          tab.type("Title", if setback == :invalid_save { "" } else { "\u{200b}" })
          tab.click("Save recipe")
          tab.type("Title", title)
        }
        :offline_save => {
          tab.set_network(:offline)
          tab.click("Save recipe")
          test_tabs.wait(1m)
          tab.set_network(:ok)
          test_tabs.wait(1m)
        }
        :overtaken_save => {
          revise(admin, id, content => { content.minutes += 1 })
          tab.click("Save recipe")
        }
      }

      expect set_aside(tab) == expected and tab.texts(css(".locked li")) == locked
    }

    tab.click("Save recipe")
    saved = admin.send(Server.editor.manuscript(id)).content
    expect saved.method == "Mix." and saved.ingredients == banana_bread().ingredients
    tab.visit("/recipes/{id}/edit")
    expect not says_set_aside(tab) and not tab.is_visible("Discard")
  })
}

test "another editor's changes to the ingredients aren't taken for one's own"
    with scenarios, test_tabs {
  play(() => {
    (id, admin) = (posted(banana_bread()), signed_in("admin"))
    tab = admin.open_tab("/recipes/{id}/edit")
    (has_rival_name, is_away) = (each(false, true), each(false, true))
    if has_rival_name { tab.type("Ingredient 2", "coconut oil") }
    tab.type("Method", "Mix.")
    if is_away { tab.click("My kitchen") }
    revise(invited("edie", :editor).0, id, content => { content.ingredients[1].name = "lard" })
    rate(joined("ann"), id, 4, [])
    if is_away { tab.back() } else { test_tabs.wait(10s) }
    expect tab.texts(css(".locked li"))[1] == "115 g lard"
    expect says_set_aside(tab) == has_rival_name

    // The form stops once to point out Edie's edit.
    if has_rival_name or not is_away { tab.click("Save recipe") }
    if has_rival_name {
      tab.click("Keep mine")
      expect set_aside(tab)[1] == "115 g coconut oil"
    }

    tab.click("Save recipe")
    expect tab.texts(css(".ingredients span"))[1] == "lard"
    expect tab.texts(css(".steps li")) == ["Mix."]
  })
}

test "a Save that crosses the first review is refused, and then sets the ingredients aside"
    with scenarios, test_tabs {
  play(() => {
    (id, ann) = (posted(banana_bread()), joined("ann"))
    tab = signed_in("admin").open_tab("/recipes/{id}/edit")
    tab.type("Ingredient 2", "coconut oil")
    tab.type("Method", "Mix.")
    tab.set_network(:late_request(5s))
    tab.click("Save recipe")
    rate(ann, id, 4, [])
    tab.set_network(:ok)
    test_tabs.wait(30s)
    expect tab.has_text(css(".form-error"), "its ingredients can't change")
    expect set_aside(tab)[1] == "115 g coconut oil"
    tab.click("Save recipe")
    expect tab.texts(css(".steps li")) == ["Mix."]
  })
}

test "a cook is stopped once if the ingredients change under their review"
    with scenarios, test_tabs {
  play(() => {
    (id, ann) = (posted(banana_bread()), joined("ann"))
    tab = begin_review(ann, id, "I made it as written")
    _ = signed_in("admin")
      .send(Server.editor.update(id, Edit.of(banana_bread(), with_more_butter())))
    test_tabs.wait(each(0s, 10s))
    tab.click("Post review")
    expect tab.has_text(css(".form-error"), "changed") and review_by(ann, id) == none
    expect tab.has_text(css("form"), "200 g butter")
    tab.click("Post review")
    expect review_by(ann, id) == entry(4)
  })
}

test "a review that's taken up again isn't counted for ingredients that have changed since"
    with scenarios, test_tabs {
  play(() => {
    (id, ann) = (posted(banana_bread()), joined("ann"))
    tab = begin_review(ann, id, "I made it as written")
    _ = signed_in("admin")
      .send(Server.editor.update(id, Edit.of(banana_bread(), with_more_butter())))
    tab.reload()
    tab.click("Post review")
    expect review_by(ann, id) == none and tab.has_text(css(".form-error"), "changed")
  })
}

type Interruption =
  | reload
  | look_elsewhere
  | reopen
  | pause
  | edit_amount
  | edit_method
  | edit_title

type Interruptions = List<Interruption> where 1 <= it.size <= 5

test "whatever interrupts a review, it's stopped once just if the ingredients or method changed" (
  interruptions: Interruptions,
  is_as_written: Bool,
) with scenarios, test_tabs {
  play(() => {
    (id, ann, admin) = (posted(banana_bread()), joined("ann"), signed_in("admin"))
    answer = if is_as_written { "I made it as written" } else { "I changed something" }
    var tab = begin_review(ann, id, answer), content = banana_bread()
    if not is_as_written { tab.click("Doubled the sugar") }
    for interruption in interruptions {
      var edited = copy content
      match interruption {
        :reload => tab.reload()
        :look_elsewhere => {
          tab.click("My kitchen")
          tab.back()
        }
        :reopen => {
          tab.close()
          tab = ann.open_tab("/recipes/{id}/review")
        }
        :pause => test_tabs.wait(10s)
        :edit_amount => edited.ingredients[0].amount += "0"
        :edit_method => edited.method += "\nCool."
        :edit_title => edited.title += "!"
      }

      if edited != content {
        content = admin.send(Server.editor.update(id, Edit.of(content, edited)))
      }
    }

    tab.click("Post review")
    if interruptions.has(:edit_amount) or interruptions.has(:edit_method) {
      expect review_by(ann, id) == none and tab.has_text(css(".form-error"), "changed")
      expect tab.has_text(css(".form-error"), "ingredients") == interruptions.has(:edit_amount)
      expect tab.has_text(css(".form-error"), "method") == interruptions.has(:edit_method)
      expect tab.has_text(css("form"), content.ingredients[0].label())
      tab.click("Post review")
    }

    expect review_by(ann, id)
      == if is_as_written { entry(4) } else { entry(4, [:doubled("sugar")]) }
    tab.visit("/recipes/{id}/review")
    expect not tab.screen().contains("hasn't been saved")
  })
}

test "a tick on an ingredient that the editor has since removed can be unticked"
    with scenarios, test_tabs {
  play(() => {
    (id, ann) = (posted(banana_bread()), joined("ann"))
    tab = begin_review(ann, id, "I changed something")
    tab.click("Doubled the sugar")
    tab.click("Left out the walnuts")
    var nutless = banana_bread()
    _ = nutless.ingredients.pop()
    _ = signed_in("admin").send(Server.editor.update(id, Edit.of(banana_bread(), nutless)))
    tab.reload()
    tab.click("Left out the walnuts")
    tab.click("Post review")
    expect tab.has_text(css(".form-error"), "changed the ingredients")
    tab.click("Post review")
    expect review_by(ann, id) == entry(4, [:doubled("sugar")])
  })
}

test "only an editor is offered a way to delete a recipe" with scenarios, test_tabs {
  play(() => {
    id = posted(banana_bread())
    expect not joined("ann").open_tab("/recipes/{id}").is_visible("Manage")
    tab = signed_in("admin").open_tab("/recipes/{id}")
    tab.click("Manage")
    tab.click("Delete recipe")
    tab.click("Delete")
    expect tab.is_visible("No recipes have been posted yet.")
  })
}

test "an editor adopts a change in a new version, which has no reviews" with scenarios, test_tabs {
  play(() => {
    id = well_reviewed()
    expect not joined("ann").open_tab("/recipes/{id}").is_visible("Adopt")
    tab = signed_in("admin").open_tab("/recipes/{id}")
    tab.click("Adopt: Doubled the cinnamon")
    tab.type("Title", "Spiced banana bread")
    tab.click("Post new version")
    expect tab.texts(css(".ingredients strong"))
      == ["3", "115 g", "150 g", "250 g", "2 × 1/2 tsp", "60 g"]
    expect tab.is_visible("Nobody has rated it as written yet")

    tab.click("Banana bread")
    expect tab.texts(css(".ingredients strong"))[4] == "1/2 tsp"
    expect tab.texts(css(".headline .average")) == ["3.8"] and tab.is_visible("Spiced banana bread")
  })
}

test "a retired recipe leaves the list and takes no new reviews, until it's brought back"
    with scenarios, test_tabs {
  play(() => {
    (id, ann, bo) = (posted(banana_bread()), joined("ann"), joined("bo"))
    rate(ann, id, 4, [])
    tab = signed_in("admin").open_tab("/recipes/{id}")
    tab.click("Manage")
    expect not tab.is_visible("Delete recipe")
    tab.click("Retire recipe")
    expect bo.send(Server.catalog.list()).items.is_empty()
    expect not bo.open_tab("/recipes/{id}").is_visible("I made this")
    adding = Server.reviewing.add(id, bread_review(5))
    expect bo.send(adding) fails e and e.message.contains("is retired")
    _ = edit_review(ann, id, entry(4), entry(2))

    tab.visit("/retired")
    tab.click("Banana bread")
    tab.click("Manage")
    tab.click("Bring back recipe")
    bo.send(adding)
    expect bo.send(Server.catalog.list()).items[0].headline.tenths() == 35
  })
}
