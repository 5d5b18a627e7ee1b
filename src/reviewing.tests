import tasks
import test_tabs { css, open_tab }
import server/scenarios { anonymous }
import ../share/changes { replacing }
import ./helpers/accounts { joined, sign_in_by_form, signed_in }
import ./helpers/examples { banana_bread, bread_review, entry }
import ./helpers/steps {
  begin_edit, begin_review, edit_call, edit_review, newest_id, posted, rate, review_by,
  withdraw_call, withdraw_review,
}
import ./main { play }
import ./recipes

test "a cook counts once in the headline, and can edit and withdraw their review" with scenarios {
  play(() => {
    (id, ann) = (posted(banana_bread()), joined("ann"))
    rate(ann, id, 3, [])
    expect rate(ann, id, 5, []) fails e and e.message.contains("already reviewed")

    (review_id, edited) = (newest_id(ann, id), entry(5, [:doubled("cinnamon")]))
    _ = ann.send(edit_call(id, review_id, entry(3), edited))
    expect review_by(ann, id) == edited
    ann.send(withdraw_call(id, review_id, edited))
    expect review_by(ann, id) == none
    expect ann.send(edit_call(id, review_id, edited, entry(1))) fails e and e.kind is :not_found
  })
}

test "a screen that's out of date can't overwrite or withdraw a newer review" with scenarios {
  play(() => {
    (id, ann) = (posted(banana_bread()), joined("ann"))
    rate(ann, id, 5, [:left_out("sugar")])
    expect edit_review(ann, id, entry(3), entry(4)) fails e and e.message.contains("changed")
    expect withdraw_review(ann, id, entry(3)) fails e and e.message.contains("changed")
    expect review_by(ann, id) == entry(5, [:left_out("sugar")])
  })
}

test "a withdrawn review's id doesn't reach the next one, and nor does another cook's"
    with scenarios {
  play(() => {
    (id, ann, bo) = (posted(banana_bread()), joined("ann"), joined("bo"))
    for cook in [copy ann, copy bo] { rate(cook, id, 3, []) }
    withdrawn = newest_id(ann, id)
    ann.send(withdraw_call(id, withdrawn, entry(3)))
    rate(ann, id, 3, [])

    wrong_id = each(withdrawn, newest_id(bo, id))
    expect ann.send(Server.reviewing.sheet(id, review_id: wrong_id)) fails e
      and e.kind is :not_found
    expect ann.send(edit_call(id, wrong_id, entry(3), entry(1))) fails e and e.kind is :not_found
    ann.send(withdraw_call(id, wrong_id, entry(3)))
    expect review_by(ann, id) == entry(3) and review_by(bo, id) == entry(3)
  })
}

test "neither a visitor nor the recipe's own editor can review it" with scenarios {
  play(() => {
    adding = Server.reviewing.add(posted(banana_bread()), bread_review(5))
    expect anonymous().send(adding) fails e and e.kind is :signed_out
    expect signed_in("admin").send(adding) fails e and e.message.contains("You posted this recipe")
  })
}

test "changes that make no sense are refused, with the reason" with scenarios {
  play(() => {
    (id, ann) = (posted(banana_bread()), joined("ann"))
    expect rate(ann, id, 4, [:doubled("garlic")]) fails e
      and e.message.contains("isn't in this recipe")
    expect rate(ann, id, 4, [:doubled("sugar"), :left_out("sugar")]) fails e
      and e.message.contains("only one for each")
    expect rate(ann, id, 4, [replacing("sugar", "Sugar ")]) fails e
      and e.message.contains("can't replace itself")
    expect review_by(ann, id) == none
  })
}

test "cooks who add the same new change at once are counted together, and once each"
    with scenarios {
  play(() => {
    id = posted(banana_bread())
    posts = [("ann", "pecans"), ("bo", "Pecans"), ("cy", "PECANS ")].map(((name, nuts)) => {
      joined(name).new_call(Server.reviewing.add(id, bread_review(5, [replacing("walnuts", nuts)])))
    })

    _ = tasks.map(posts + posts, call => call.send())
    scenarios.power_loss()
    scenarios.start([])
    found = anonymous().send(Server.recipes.get(id)).findings
    expect found.headline.cooks == 0 and found.trials.map(trial => trial.tally.cooks) == [3]
  })
}

test "the longest review of the longest recipe is saved whole" with scenarios {
  play(() => {
    var content = banana_bread()
    content.ingredients =
      List.filled_by(60, id => Ingredient { id, amount: "", name: "{"é".repeat(98)}{id}" })
    content.method = "🍌".repeat(10_000)
    made = List.filled_by(80, at => Change.other("{"û".repeat(98)}{at}"))
    (id, ann) = (posted(content), joined("ann"))
    rate(ann, id, 2, made)
    expect review_by(ann, id) == entry(2, made)
  })
}

test "a caller can't send impossible stars, or an empty list of changes" with scenarios {
  play(() => {
    (id, ann) = (posted(banana_bread()), joined("ann"))
    valid = ann.new_call(Server.reviewing.add(id, bread_review(4, [:other("Iced")]))).body
    (part, forged) =
      each((`"stars":4`, `"stars":6`), (`"stars":4`, `"stars":0`), (`{"other":"Iced"}`, ""))
    expect ann.post("/_calls/reviewing/add", valid.replace(part, forged)).status() == 400
    expect ann.post("/_calls/reviewing/add", valid).status() == 200
  })
}

// ## Through the page

test "a visitor signs in to review, and has to say whether they followed the recipe"
    with scenarios, test_tabs {
  play(() => {
    (id, ann) = (posted(banana_bread()), joined("ann"))
    tab = open_tab("/recipes/{id}")
    tab.click("I made this")
    sign_in_by_form(tab, "ann", "a-password")
    tab.click("4 stars")
    tab.click("Post review")
    expect tab.count(css(".field-error")) == 1 and review_by(ann, id) == none

    tab.click("I changed something")
    tab.click("Post review")
    expect tab.has_text(css("form"), "Tick what you changed") and review_by(ann, id) == none

    tab.click("I made it as written")
    expect tab.is_visible("Your stars will count toward the headline rating.")
    tab.click("Post review")
    expect tab.texts(css(".headline .average")) == ["4.0"]
      and tab.is_visible("You gave it 4 stars.")
  })
}

test "a cook ticks an earlier cook's change, which unticks another to that ingredient"
    with scenarios, test_tabs {
  play(() => {
    (id, bo) = (posted(banana_bread()), joined("bo"))
    rate(joined("ann"), id, 5, [replacing("butter", "oil")])
    tab = begin_review(bo, id, "I changed something")
    tab.click("Doubled the butter")
    tab.click("Left out the walnuts")
    expect tab.has_text(css(".alert"), "its stars won't be counted")
    tab.click("Replaced the butter with oil")
    tab.click("Left out the walnuts")
    expect tab.has_text(css(".alert"), "count toward “Replaced the butter with oil”")
    tab.click("Post review")
    expect review_by(bo, id) == entry(4, [replacing("butter", "oil")])
  })
}

test "a cook who owns up to a change leaves the headline, and can then withdraw"
    with scenarios, test_tabs {
  play(() => {
    (id, ann) = (posted(banana_bread()), joined("ann"))
    rate(ann, id, 5, [])
    tab = ann.open_tab("/recipes/{id}")
    tab.click("Edit your review: Made it as written")
    tab.click("I changed something")
    tab.click("Doubled the sugar")
    tab.click("Save review")
    expect tab.is_visible("Nobody has rated it as written yet")
    expect review_by(ann, id) == entry(5, [:doubled("sugar")])

    tab.click("Edit your review: Doubled the sugar")
    tab.click("Withdraw review")
    tab.click("Withdraw")
    expect tab.is_visible("I made this") and review_by(ann, id) == none
  })
}

test "a cook adds new changes, and the next cook can tick them" with scenarios, test_tabs {
  play(() => {
    (id, ann) = (posted(banana_bread()), joined("ann"))
    tab = begin_review(ann, id, "I changed something")
    tab.click("Replace the walnuts")
    tab.click("Add change")
    expect tab.is_visible("Say what it was, in up to 100 characters.")
    tab.type("What replaced the walnuts?", "pecans")
    tab.press("enter")
    tab.click("Something else…")
    tab.type("What else did you change?", "Added rum")
    tab.click("Add change")
    tab.click("Post review")
    expect review_by(ann, id) == entry(4, [replacing("walnuts", "pecans"), :other("Added rum")])

    next = begin_review(joined("bo"), id, "I changed something")
    expect not next.is_checked("Replaced the walnuts with pecans")
      and not next.is_checked("Added rum")
  })
}

test "ticks survive a reload, and a lost reply posts the review once" with scenarios, test_tabs {
  play(() => {
    (id, ann) = (posted(banana_bread()), joined("ann"))
    tab = begin_review(ann, id, "I changed something")
    tab.click("Doubled the sugar")
    tab.click("Replace the walnuts")
    tab.type("What replaced the walnuts?", "pecans")
    tab.click("Add change")
    tab.reload()
    tab.set_network(:lost_reply(1))
    tab.click("Post review")
    expect test_tabs.becomes_true(30s, () => tab.is_visible("You gave it 4 stars."))
    expect review_by(ann, id) == entry(4, [:doubled("sugar"), replacing("walnuts", "pecans")])
  })
}

test "the reminder to tick a change goes once one is ticked" with scenarios, test_tabs {
  play(() => {
    tab = begin_review(joined("ann"), posted(banana_bread()), "I changed something")
    tab.click("Post review")
    expect tab.texts(css(".field-error")) == ["Tick what you changed."]
    tab.click("Doubled the sugar")
    expect tab.count(css(".field-error")) == 0
  })
}

test "a change that a cook types twice is ticked once, and counts as their only change"
    with scenarios, test_tabs {
  play(() => {
    (id, ann) = (posted(banana_bread()), joined("ann"))
    tab = begin_review(ann, id, "I changed something")
    for typed in ["added RUM", "Added rum"] {
      tab.click("Something else…")
      tab.type("What else did you change?", typed)
      tab.click("Add change")
    }

    tab.click("Post review")
    expect review_by(ann, id) == entry(4, [:other("Added rum")])
  })
}

test "a reload doesn't put a cook who is owning up to a change back in the headline"
    with scenarios, test_tabs {
  play(() => {
    (id, ann) = (posted(banana_bread()), joined("ann"))
    rate(ann, id, 4, [])
    tab = begin_edit(ann, id, "I changed something")
    tab.click("Doubled the sugar")
    tab.reload()
    tab.click("Save review")
    expect review_by(ann, id) == entry(4, [:doubled("sugar")])
  })
}
