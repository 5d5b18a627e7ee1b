import test_tabs { css, open_tab }
import server/scenarios
import ../share/changes { replacing }
import ./helpers/accounts { joined }
import ./helpers/crowds { well_reviewed }
import ./helpers/examples { banana_bread }
import ./helpers/steps { posted, rate }
import ./main { play }

test "reviews are grouped by how they're counted, with the newest first" with scenarios, test_tabs {
  play(() => {
    tab = open_tab("/recipes/{well_reviewed()}")
    expect tab.texts(css("[role=tab]")) == ["As written (4)", "One change (7)", "Several (4)"]
    expect tab.texts(css(".reviews strong")) == ["cook03", "cook02", "cook01", "cook00"]
    tab.click("One change (7)")
    expect tab.texts(css(".reviews li:first-child .badge"))
      == ["Replaced the butter with olive oil"]
    tab.click("Several (4)")
    expect tab.texts(css(".reviews li:first-child .badge"))
      == ["Doubled the cinnamon", "Left out the walnuts"]
    expect tab.attribute(css(".reviews li:first-child .stars"), "aria-label")
      == "3.0 out of 5 stars"
  })
}

test "the oldest of eleven reviews is on the second page" with scenarios, test_tabs {
  play(() => {
    id = posted(banana_bread())
    for number in 1..=11 {
      rate(joined("cook{number}"), id, 4, [], comment: "Loaf {number}")
    }

    expect open_tab("/recipes/{id}?page=2").texts(css(".comment")) == ["Loaf 1"]
  })
}

test "a link finds a respelled change, and a spelling with its own row has its own list" {
  var db = State {}
  for cook, oil in ["olive oil", "Olive Oil"] {
    rating = Rating { stars: 4, changes: [replacing("butter", oil)] }
    db.reviews.insert(("loaf", "{cook}", "0"), Review {
      rating,
      comment: "",
      written_at: Moment.epoch(),
    })
  }

  (asked, saved, cook_id) = each(
    ("olive oil", "olive oil", "0"),
    ("Olive Oil", "Olive Oil", "1"),
    ("OLIVE  oil", "olive oil", "0"),
  )
  found = with_change(db, "loaf", replacing("butter", asked).id(), 1) else panic("it has no list")
  expect found.change == replacing("butter", saved) and found.tally == Tally { cooks: 1, stars: 4 }
  expect found.page.items.map(it => it.shown.cook_id) == [cook_id]
}
