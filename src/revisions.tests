// What readers are told of the edits to a reviewed recipe. A scene starts on 1 March 2027.
import test_tabs { css, open_tab, wait }
import server/scenarios
import ./helpers/accounts { joined, signed_in }
import ./helpers/examples { banana_bread, entry, lentil_soup, one_pixel }
import ./helpers/steps { posted, rate, revise, withdraw_review }
import ./main { play }
import ./photos

fn edits_shown(id: Str) -> List<Text> {
  tab = open_tab("/recipes/{id}")
  notes = tab.texts(css(".scoreboard .revisions li"))
  expect tab.screen().contains("after the first review") == (not notes.is_empty())
  tab.close()
  notes
}

test "edits before the first review aren't dated, and nor are course, minutes and photo"
    with scenarios, test_tabs {
  play(() => {
    (id, admin) = (posted(lentil_soup()), signed_in("admin"))
    revise(admin, id, it => {
      it.title = "Stew"
      it.servings = 12
    })

    rate(joined("ann"), id, 5, [])
    expect edits_shown(id) == []
    revise(admin, id, it => {
      it.course = :main
      it.minutes = 90
    })

    admin.send(Server.photos.set(id, one_pixel()))
    expect edits_shown(id) == []
  })
}

test "each part has the date of its latest edit, even one that puts it back"
    with scenarios, test_tabs {
  play(() => {
    id = posted(lentil_soup())
    rate(joined("ann"), id, 4, [])
    revise(signed_in("admin"), id, it => { it.servings = 12 })
    wait(48h)
    revise(signed_in("admin"), id, it => { it.summary = "Use twice the salt." })
    expect edits_shown(id) == ["Introduction on Mar 3, 2027", "Servings on Mar 1, 2027"]

    wait(48h)
    revise(signed_in("admin"), id, it => { it.servings = lentil_soup().servings })
    scenarios.kill()
    scenarios.start([])
    expect edits_shown(id) == ["Introduction on Mar 3, 2027", "Servings on Mar 5, 2027"]
    expect open_tab("/recipes/{id}").texts(css(".headline .average")) == ["4.0"]
  })
}

test "an edit is dated even if the only review has been withdrawn" with scenarios, test_tabs {
  play(() => {
    (id, ann) = (posted(lentil_soup()), joined("ann"))
    rate(ann, id, 5, [])
    withdraw_review(ann, id, entry(5))
    revise(signed_in("admin"), id, it => { it.title = "Stew" })
    expect edits_shown(id) == ["Title on Mar 1, 2027"]
  })
}

test "an edit to the method is noted beside the rating, and under the method too"
    with scenarios, test_tabs {
  play(() => {
    id = posted(lentil_soup())
    rate(joined("ann"), id, 5, [])
    revise(signed_in("admin"), id, it => { it.method = "Roast." })
    expect edits_shown(id) == ["Method on Mar 1, 2027"]
    expect open_tab("/recipes/{id}")
      .is_visible("The method was edited on Mar 1, 2027, after the first review.")
  })
}

test "one save of a locked recipe dates each part, in a fixed order, and sets nothing aside"
    with scenarios, test_tabs {
  play(() => {
    id = posted(banana_bread())
    promise = "This list hasn't changed since the first review, and never will."
    tab = signed_in("admin").open_tab("/recipes/{id}")
    expect not tab.is_visible(promise)
    rate(joined("ann"), id, 4, [])
    tab.reload()
    expect tab.is_visible(promise)

    for target in ["Manage", "Edit recipe"] { tab.click(target) }
    for field in ["Method", "Serves", "Introduction", "Title", "Minutes"] { tab.type(field, "12") }
    expect not tab.screen().contains("set aside")
    tab.click("Save recipe")
    expect tab.is_visible("Edited after the first review:")
    expect edits_shown(id)
      == ["Title", "Introduction", "Servings", "Method"].map(part => "{part} on Mar 1, 2027")
    expect tab.texts(css(".headline .average")) == ["4.0"]
  })
}
