// A cook holds up to ten reviews of a recipe, one for each way that they made it.
import calls { Edit }
import tasks
import test_tabs { css }
import server/scenarios { TestClient }
import ../share/changes { Change, replacing }
import ./editor
import ./helpers/accounts { joined, signed_in }
import ./helpers/examples { banana_bread, bread_review, entry }
import ./helpers/steps {
  begin_edit, begin_review, edit_call, edit_review, newest_id, posted, rate, review_ids, reviews_by,
  revise,
}
import ./main { play }
import ./reviewing

const oil_and_no_nuts: List<Change> = [replacing("butter", "olive oil"), :left_out("walnuts")]

fn taken(way: Str) -> Text {
  "You've already reviewed this recipe {way}. You can edit that review instead."
}

const too_many =
  "You have 10 reviews of this recipe, which is the limit. Withdraw one to add another."

fn rate_with_spices(cook: TestClient, id: Str, count: Int) {
  for number in 1..=count { rate(cook, id, 3, [:other("Spice {number}")]) }
}

test "a cook can't post or edit into a way that they hold, however it's spelled" with scenarios {
  play(() => {
    (id, ann) = (posted(banana_bread()), joined("ann"))
    rate(ann, id, 3, [])
    rate(ann, id, 4, oil_and_no_nuts)
    shouted_oil = replacing("butter", "Olive Oil")
    expect rate(ann, id, 5, []) fails e and e.message == taken("as written")
    expect rate(ann, id, 5, [:other("left out the WALNUTS"), shouted_oil]) fails e
      and e.message == taken("with just those changes")
    expect edit_review(ann, id, entry(4, oil_and_no_nuts), entry(4)) fails e
      and e.message == taken("as written")

    rate(ann, id, 5, [shouted_oil])
    expect reviews_by(ann, id)
      == [entry(5, [replacing("butter", "olive oil")]), entry(4, oil_and_no_nuts), entry(3)]
  })
}

test "a form that's refused for its way says why, and keeps what was entered"
    with scenarios, test_tabs {
  play(() => {
    (id, ann) = (posted(banana_bread()), joined("ann"))
    rate(ann, id, 3, [])
    rate(ann, id, 2, oil_and_no_nuts)
    (tab, button) = if each(false, true) {
      (begin_edit(ann, id, "I made it as written"), "Save review")
    } else {
      (begin_review(ann, id, "I made it as written"), "Post review")
    }

    tab.type(css("textarea"), "Again.")
    tab.click(button)
    expect tab.texts(css(".form-error")) == [taken("as written")]
    expect tab.is_checked("4 stars") and tab.value(css("textarea")) == "Again."
    expect reviews_by(ann, id) == [entry(2, oil_and_no_nuts), entry(3)]
  })
}

test "a way that's partly typed as something else is refused from the page too"
    with scenarios, test_tabs {
  play(() => {
    (id, ann) = (posted(banana_bread()), joined("ann"))
    rate(ann, id, 2, oil_and_no_nuts)
    tab = begin_review(ann, id, "I changed something")
    tab.click("Something else…")
    tab.type("What else did you change?", "left out the WALNUTS")
    tab.click("Add change")
    tab.click("Replaced the butter with olive oil")
    tab.click("Post review")
    expect tab.texts(css(".form-error")) == [taken("with just those changes")]
    tab.click("left out the WALNUTS")
    tab.click("Post review")
    expect reviews_by(ann, id) == [entry(4, oil_and_no_nuts[..1]), entry(2, oil_and_no_nuts)]
  })
}

test "of the posts and edits that reach for one way at once, just one is saved" with scenarios {
  play(() => {
    (id, ann) = (posted(banana_bread()), joined("ann"))
    sweeter = bread_review(5, [:doubled("sugar")])
    rate(ann, id, 3, [])
    var racing = List.filled_by(2, _ => ann.new_call(Server.reviewing.add(id, sweeter)))
    if each(false, true) {
      editing = edit_call(id, newest_id(ann, id), entry(3), sweeter.entry)
      racing.insert(each(0, 2), ann.new_call(editing))
    }

    expect tasks.map(racing, call => call.send()).count(reply => reply.status() == 200) == 1
    expect reviews_by(ann, id).count(it => it == sweeter.entry) == 1
  })
}

test "of several tenth reviews at once, just one is saved" with scenarios {
  play(() => {
    (id, ann) = (posted(banana_bread()), joined("ann"))
    rate_with_spices(ann, id, 9)
    racing = ["sugar", "butter", "flour"].map(name => {
      ann.new_call(Server.reviewing.add(id, bread_review(5, [:doubled(name)])))
    })

    expect tasks.map(racing, call => call.send().status()).sorted() == [200, 400, 400]
    expect reviews_by(ann, id).size == 10
  })
}

test "a cook with ten reviews can edit each, and has to withdraw one to add another"
    with scenarios, test_tabs {
  play(() => {
    (id, ann) = (posted(banana_bread()), joined("ann"))
    rate_with_spices(ann, id, 10)
    tab = ann.open_tab("/recipes/{id}")
    expect tab.texts(css(".prompt")) == [too_many]
    expect rate(ann, id, 5, []) fails e and e.message == too_many
    rate(joined("bo"), id, 5, [])
    rate(ann, posted(banana_bread()), 5, [])
    for number in 1..=10 {
      tab.click("Edit your review: Spice {number}")
      for target in ["1 star", "Save review"] { tab.click(target) }
    }

    held = reviews_by(ann, id)
    expect held == List.filled_by(10, at => entry(1, [:other("Spice {10 - at}")]))
    for target in ["Edit your review: Spice 7", "Withdraw review", "Withdraw"] { tab.click(target) }
    expect reviews_by(ann, id) == held[..3] + held[4..]
    for target in ["I made it again", "5 stars", "I made it as written", "Post review"] {
      tab.click(target)
    }

    expect reviews_by(ann, id)[0] == entry(5) and tab.texts(css(".prompt")) == [too_many]
  })
}

test "a form that has become the eleventh says so, and keeps what was entered"
    with scenarios, test_tabs {
  play(() => {
    (id, ann) = (posted(banana_bread()), joined("ann"))
    tab = begin_review(ann, id, "I made it as written")
    tab.type(css("textarea"), "At last.")
    rate_with_spices(ann, id, 10)
    test_tabs.wait(10s)
    tab.click("Post review")
    expect tab.texts(css(".form-error")) == [too_many] and reviews_by(ann, id).size == 10
    expect tab.is_checked("4 stars") and tab.value(css("textarea")) == "At last."
  })
}

test "a retired recipe's cook can edit and withdraw their reviews, but can't add one"
    with scenarios, test_tabs {
  play(() => {
    (id, ann) = (posted(banana_bread()), joined("ann"))
    rate_with_spices(ann, id, 10)
    signed_in("admin").send(Server.editor.set_retired(id, true))
    tab = ann.open_tab("/recipes/{id}")
    for target in ["Edit your review: Spice 1", "Withdraw review", "Withdraw"] { tab.click(target) }
    for target in ["Edit your review: Spice 10", "5 stars", "Save review"] { tab.click(target) }
    reason = "This recipe is retired, and takes no new reviews."
    expect tab.texts(css(".prompt")) == [reason]
    expect ann.send(Server.reviewing.add(id, bread_review(5))) fails e and e.message == reason
    expect reviews_by(ann, id).map(it => it.stars) == [5, 3, 3, 3, 3, 3, 3, 3, 3]
  })
}

test "a cook's reviews are listed with their own dates, and each new form starts blank"
    with scenarios, test_tabs {
  play(() => {
    (id, ann) = (posted(banana_bread()), joined("ann"))
    rate(joined("bo"), id, 1, [])
    tab = begin_review(ann, id, "I made it as written")
    tab.type(css("textarea"), "Plain.")
    tab.click("Post review")
    scenarios.move_clock(24h)
    tab.click("I made it again")
    expect tab.count(css("input:checked")) == 0 and tab.value(css("textarea")) == ""
    for target in ["2 stars", "I changed something", "Doubled the sugar", "Post review"] {
      tab.click(target)
    }

    for target in ["Edit your review: Made it as written", "5 stars", "Save review"] {
      tab.click(target)
    }

    expect tab.texts(css(".own .badge")) == ["Doubled the sugar", "Made it as written"]
    expect tab.texts(css(".own small"))
      == ["You gave it 2 stars.", "Mar 2, 2027", "You gave it 5 stars.", "Mar 1, 2027"]
    expect tab.texts(css(".own .excerpt")) == ["Plain."]
  })
}

test "each review has its own draft, and a new method only stops the new one"
    with scenarios, test_tabs {
  play(() => {
    (id, ann) = (posted(banana_bread()), joined("ann"))
    rate_with_spices(ann, id, 2)
    new = "/recipes/{id}/review"
    [second, first] = review_ids(ann, id).map(it => "{new}/{it}") else panic("she has two")
    tab = begin_review(ann, id, "I made it as written")
    begun: List<(Text, Text)> = [(first, "First"), (second, "Second"), (new, "New")]
    for (address, words) in begun {
      tab.visit(address)
      tab.type(css("textarea"), words)
    }

    for (address, words) in begun {
      tab.visit(address)
      tab.reload()
      expect tab.value(css("textarea")) == words
    }

    tab.visit(first)
    for target in ["Withdraw review", "Withdraw"] { tab.click(target) }
    tab.visit(first)
    expect tab.has_text(css("h1"), "no such review") and not tab.screen().contains("First")

    revise(signed_in("admin"), id, it => { it.method = "Roast." })
    tab.visit(second)
    tab.click("Save review")
    tab.visit(new)
    tab.click("Post review")
    edited = entry(3, [:other("Spice 2")], "Second")
    expect tab.has_text(css(".form-error"), "changed the method")
      and reviews_by(ann, id) == [edited]
    tab.click("Post review")
    expect reviews_by(ann, id) == [entry(4, comment: "New"), edited]
  })
}

test "on a phone, the recipe comes before a cook's own reviews" with scenarios, test_tabs {
  play(() => {
    (id, ann, bo) = (posted(banana_bread()), joined("ann"), joined("bo"))
    rate_with_spices(ann, id, 10)
    rate(bo, id, 4, [])
    tab = ann.open_tab("/recipes/{id}")
    tab.resize(390, 800)
    expect tab.count(css(".own li")) == 10
    tops = ["Ingredients", "Method", "Your reviews", "One change at a time"].map(title => {
      tab.bounding_box(css("h2", text: title)).y
    })

    expect tops == tops.sorted()
    other_tab = bo.open_tab("/recipes/{id}")
    other_tab.resize(390, 800)
    expect other_tab.texts(css(".scoreboard .prompt a")) == ["I made it again"]
  })
}
