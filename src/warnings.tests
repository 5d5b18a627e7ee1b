// What a cook is told of the edits that are made while they write a review.
import calls { Edit }
import test_tabs { css }
import server/scenarios
import ./editor
import ./helpers/accounts { joined, signed_in }
import ./helpers/examples { banana_bread, bread_review, entry, with_more_butter }
import ./helpers/steps { begin_edit, begin_review, posted, rate, review_by, revise }
import ./main { play }
import ./reviewing

const about_ingredients =
  "The editor has changed the ingredients. Check them against what you cooked."

const about_method = "The editor has changed the method. Check it against what you cooked."

const about_both =
  "The editor has changed the ingredients and the method. Check them against what you cooked."

test "the server refuses a review of an outdated recipe, and says what changed" with scenarios {
  play(() => {
    (id, ann) = (posted(banana_bread()), joined("ann"))
    message = each(about_ingredients, about_method, about_both)
    revise(signed_in("admin"), id, it => {
      if message != about_method { it.ingredients[1].amount = "200 g" }
      if message != about_ingredients { it.method = "Roast." }
    })

    expect ann.send(Server.reviewing.add(id, bread_review(4))) fails e and e.message == message
    expect review_by(ann, id) == none
  })
}

test "a cook is stopped once by a new method, can read it, and loses nothing"
    with scenarios, test_tabs {
  play(() => {
    (id, ann) = (posted(banana_bread()), joined("ann"))
    if each(false, true) { rate(joined("bo"), id, 2, []) }
    tab = begin_review(ann, id, "I made it as written")
    tab.type(css("textarea"), "Lovely.")
    revise(signed_in("admin"), id, it => { it.method = "Roast.\r\nRest. \n" })
    if each(false, true) { tab.reload() }
    tab.click("Post review")
    expect review_by(ann, id) == none and tab.texts(css(".form-error")) == [about_method]
    expect tab.is_visible("Roast.") and tab.is_visible("Rest.")
    expect tab.is_checked("4 stars") and tab.value(css("textarea")) == "Lovely."
    tab.click("Post review")
    expect review_by(ann, id) == entry(4, comment: "Lovely.")
  })
}

test "each new method is shown, even if the cook has closed the last" with scenarios, test_tabs {
  play(() => {
    (id, ann) = (posted(banana_bread()), joined("ann"))
    tab = begin_review(ann, id, "I made it as written")
    for method in ["Roast.", "Steam."] {
      revise(signed_in("admin"), id, it => { it.method = method })
      tab.click("Post review")
      expect review_by(ann, id) == none and tab.is_visible(method)
      tab.click("The current method")
      expect not tab.is_visible(method)
    }

    tab.click("Post review")
    expect review_by(ann, id) == entry(4)
  })
}

test "a review begins when its form is opened" with scenarios, test_tabs {
  play(() => {
    (id, ann) = (posted(banana_bread()), joined("ann"))
    is_open = each(false, true)
    tab = ann.open_tab("/recipes/{id}")
    if is_open { tab.click("I made this") }
    revise(signed_in("admin"), id, it => { it.method = "Roast." })
    test_tabs.wait(10s)
    if not is_open { tab.click("I made this") }
    for target in ["4 stars", "I made it as written", "Post review"] { tab.click(target) }
    expect (review_by(ann, id) is none) == is_open
  })
}

test "a new method can't slip in behind a warning about the ingredients" with scenarios, test_tabs {
  play(() => {
    (id, ann, admin) = (posted(banana_bread()), joined("ann"), signed_in("admin"))
    tab = begin_review(ann, id, "I made it as written")
    revise(admin, id, it => { it.ingredients[1].amount = "200 g" })
    tab.set_network(:late_reply(1s))
    tab.click("Post review")
    expect tab.count(css(".form-error")) == 0
    revise(admin, id, it => { it.method = "Roast." })
    test_tabs.wait(5s)
    expect review_by(ann, id) == none and tab.texts(css(".form-error")) == [about_both]
  })
}

test "other edits don't stop a new review" with scenarios, test_tabs {
  play(() => {
    (id, ann) = (posted(banana_bread()), joined("ann"))
    tab = begin_review(ann, id, "I made it as written")
    revise(signed_in("admin"), id, it => {
      it.title = "Loaf"
      it.summary = ""
      it.servings = 12
    })

    tab.reload()
    tab.click("Post review")
    expect review_by(ann, id) == entry(4)
  })
}

test "a new method doesn't stop an edit to a review" with scenarios, test_tabs {
  play(() => {
    (id, ann) = (posted(banana_bread()), joined("ann"))
    rate(ann, id, 2, [])
    tab = begin_edit(ann, id, "I made it as written")
    revise(signed_in("admin"), id, it => { it.method = "Roast." })
    tab.click("Save review")
    expect review_by(ann, id) == entry(4)
  })
}

test "a cook is stopped once if the ingredients change under their review"
    with scenarios, test_tabs {
  play(() => {
    (id, ann) = (posted(banana_bread()), joined("ann"))
    tab = begin_review(ann, id, "I made it as written")
    _ = signed_in("admin")
      .send(Server.editor.update(id, Edit.of(banana_bread(), with_more_butter())))
    test_tabs.wait(each(0s, 10s))
    tab.click("Post review")
    expect tab.has_text(css(".form-error"), "changed") and review_by(ann, id) == none
    expect tab.has_text(css("form"), "200 g butter")
    tab.click("Post review")
    expect review_by(ann, id) == entry(4)
  })
}

test "a review that's taken up again isn't counted for ingredients that have changed since"
    with scenarios, test_tabs {
  play(() => {
    (id, ann) = (posted(banana_bread()), joined("ann"))
    tab = begin_review(ann, id, "I made it as written")
    _ = signed_in("admin")
      .send(Server.editor.update(id, Edit.of(banana_bread(), with_more_butter())))
    tab.reload()
    tab.click("Post review")
    expect review_by(ann, id) == none and tab.has_text(css(".form-error"), "changed")
  })
}

type Interruption =
  | reload
  | look_elsewhere
  | reopen
  | pause
  | edit_amount
  | edit_method
  | edit_title

type Interruptions = List<Interruption> where 1 <= it.size <= 5

test "whatever interrupts a review, it's stopped once just if the ingredients or method changed" (
  interruptions: Interruptions,
  is_as_written: Bool,
) with scenarios, test_tabs {
  play(() => {
    (id, ann, admin) = (posted(banana_bread()), joined("ann"), signed_in("admin"))
    answer = if is_as_written { "I made it as written" } else { "I changed something" }
    var tab = begin_review(ann, id, answer), content = banana_bread()
    if not is_as_written { tab.click("Doubled the sugar") }
    for interruption in interruptions {
      var edited = copy content
      match interruption {
        :reload => tab.reload()
        :look_elsewhere => {
          tab.click("My kitchen")
          tab.back()
        }
        :reopen => {
          tab.close()
          tab = ann.open_tab("/recipes/{id}/review")
        }
        :pause => test_tabs.wait(10s)
        :edit_amount => edited.ingredients[0].amount += "0"
        :edit_method => edited.method += "\nCool."
        :edit_title => edited.title += "!"
      }

      if edited != content {
        content = admin.send(Server.editor.update(id, Edit.of(content, edited)))
      }
    }

    tab.click("Post review")
    if interruptions.has(:edit_amount) or interruptions.has(:edit_method) {
      expect review_by(ann, id) == none and tab.has_text(css(".form-error"), "changed")
      expect tab.has_text(css(".form-error"), "ingredients") == interruptions.has(:edit_amount)
      expect tab.has_text(css(".form-error"), "method") == interruptions.has(:edit_method)
      expect tab.has_text(css("form"), content.ingredients[0].label())
      tab.click("Post review")
    }

    expect review_by(ann, id)
      == if is_as_written { entry(4) } else { entry(4, [:doubled("sugar")]) }
    tab.visit("/recipes/{id}/review")
    expect not tab.screen().contains("hasn't been saved")
  })
}

test "a tick on an ingredient that the editor has since removed can be unticked"
    with scenarios, test_tabs {
  play(() => {
    (id, ann) = (posted(banana_bread()), joined("ann"))
    tab = begin_review(ann, id, "I changed something")
    tab.click("Doubled the sugar")
    tab.click("Left out the walnuts")
    var nutless = banana_bread()
    _ = nutless.ingredients.pop()
    _ = signed_in("admin").send(Server.editor.update(id, Edit.of(banana_bread(), nutless)))
    tab.reload()
    tab.click("Left out the walnuts")
    tab.click("Post review")
    expect tab.has_text(css(".form-error"), "changed the ingredients")
    tab.click("Post review")
    expect review_by(ann, id) == entry(4, [:doubled("sugar")])
  })
}
