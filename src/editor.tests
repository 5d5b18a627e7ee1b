import tasks
import test_tabs { BrowserTab, css }
import server/scenarios { anonymous, kill, start }
import ./catalog
import ./helpers/accounts { joined, signed_in }
import ./helpers/examples { banana_bread, bread_review, entry, with_more_butter }
import ./helpers/steps { edit_review, posted, rate, review_by, withdraw_review }
import ./main { play }
import ./reviewing

test "neither a cook nor a visitor can post a recipe" with scenarios {
  play(() => {
    posting = Server.editor.post(banana_bread())
    expect joined("ann").send(posting) fails e and e.kind is :forbidden
    expect anonymous().send(posting) fails e and e.kind is :signed_out
  })
}

test "a recipe is posted once, even if it's sent again after a restart" with scenarios {
  play(() => {
    same_call = signed_in("admin").with_header("idempotency-key", "k1")
    id = same_call.send(Server.editor.post(banana_bread()))
    kill()
    start([])
    expect same_call.send(Server.editor.post(banana_bread())) == id
    expect anonymous().send(Server.catalog.list()).items.size == 1
  })
}

test "a reviewed recipe's ingredients stay locked after a withdrawal and a restart" with scenarios {
  play(() => {
    (id, ann, admin) = (posted(banana_bread()), joined("ann"), signed_in("admin"))
    rate(ann, id, 4, [])
    withdraw_review(ann, id, entry(4))
    kill()
    start([])
    expect admin.send(Server.editor.update(id, Edit.of(banana_bread(), with_more_butter()))) fails e
      and e.message.contains("its ingredients can't change")
    expect admin.send(Server.editor.delete(id, Seen.of(banana_bread()))) fails e
      and e.message.contains("can't be deleted")
  })
}

test "of a first review and an edit to the ingredients that cross, just one is saved"
    with scenarios {
  play(() => {
    (id, ann, admin) = (posted(banana_bread()), joined("ann"), signed_in("admin"))
    var calls_to_race: List<scenarios.Call> = [
      ann.new_call(Server.reviewing.add(id, bread_review(4))),
      admin.new_call(Server.editor.update(id, Edit.of(banana_bread(), with_more_butter()))),
    ]

    if each(false, true) { calls_to_race.reverse() }
    replies = tasks.map(calls_to_race, call => call.send())
    expect replies.count(reply => reply.status() < 300) == 1
    is_unaltered = admin.send(Server.editor.manuscript(id)).content == banana_bread()
    expect is_unaltered == (review_by(ann, id) is not none)
  })
}

test "a recipe isn't deleted if it has been edited since the editor looked" with scenarios {
  play(() => {
    (id, admin) = (posted(banana_bread()), signed_in("admin"))
    _ = admin.send(Server.editor.update(id, Edit.of(banana_bread(), with_more_butter())))
    expect admin.send(Server.editor.delete(id, Seen.of(banana_bread()))) fails e
      and e.message.contains("changed")
    expect admin.send(Server.editor.manuscript(id)).content == with_more_butter()
  })
}

test "two ingredients can't share an id, which the page tells their rows apart by" {
  var content = banana_bread()
  content.ingredients[1].id = content.ingredients[0].id
  expect check_ingredients_differ(content) fails e and e.message.contains("an id of its own")
}

// ## Through the page

fn fill_in_toast(tab: BrowserTab) {
  tab.type("Title", "Toast")
  tab.type("Course", "Breakfast")
  tab.type("Serves", "1")
  tab.type("Minutes", "5")
  tab.type("Method", "Toast the bread.\nButter it.")
  for at, name in ["butter", "jam", "bread"] {
    if at > 0 { tab.click("Add an ingredient") }
    tab.type("Ingredient {at + 1}", name)
  }
}

test "an editor lists ingredients, rearranges them, and posts the recipe"
    with scenarios, test_tabs {
  play(() => {
    tab = signed_in("admin").open_tab("/")
    tab.click("Post a recipe")
    fill_in_toast(tab)
    tab.click("Remove ingredient 2")
    tab.press_in(css(".ingredient-rows li:first-child > button"), "space")
    tab.press("down")
    tab.press("space")
    tab.click("Post recipe")
    expect tab.texts(css("h1")) == ["Toast"] and tab.is_visible("Breakfast")
    expect tab.texts(css(".ingredients span")) == ["bread", "butter"]
  })
}

test "an ingredient can't be listed twice" with scenarios, test_tabs {
  play(() => {
    tab = signed_in("admin").open_tab("/new")
    fill_in_toast(tab)
    tab.type("Ingredient 3", " Butter")
    tab.click("Post recipe")
    expect tab.has_text(css(".field-error"), "That's listed twice.")
  })
}

test "a cook isn't offered the form" with scenarios, test_tabs {
  play(() => {
    tab = joined("ann").open_tab("/")
    expect not tab.is_visible("Post a recipe")
    tab.visit("/new")
    expect tab.is_visible("Only an editor can post a recipe.")
  })
}

test "only an editor is offered a way to delete a recipe" with scenarios, test_tabs {
  play(() => {
    id = posted(banana_bread())
    expect not joined("ann").open_tab("/recipes/{id}").is_visible("Manage")
    tab = signed_in("admin").open_tab("/recipes/{id}")
    tab.click("Manage")
    tab.click("Delete recipe")
    tab.click("Delete")
    expect tab.is_visible("No recipes have been posted yet.")
  })
}

test "a retired recipe leaves the list and takes no new reviews, until it's brought back"
    with scenarios, test_tabs {
  play(() => {
    (id, ann, bo) = (posted(banana_bread()), joined("ann"), joined("bo"))
    rate(ann, id, 4, [])
    tab = signed_in("admin").open_tab("/recipes/{id}")
    tab.click("Manage")
    expect not tab.is_visible("Delete recipe")
    tab.click("Retire recipe")
    expect bo.send(Server.catalog.list()).items.is_empty()
    expect not bo.open_tab("/recipes/{id}").is_visible("I made this")
    adding = Server.reviewing.add(id, bread_review(5))
    expect bo.send(adding) fails e and e.message.contains("is retired")
    _ = edit_review(ann, id, entry(4), entry(2))

    tab.visit("/retired")
    tab.click("Banana bread")
    tab.click("Manage")
    tab.click("Bring back recipe")
    bo.send(adding)
    expect bo.send(Server.catalog.list()).items[0].headline.tenths() == 35
  })
}
