// Cooks who made the same change share its row, however they spelled it, and each review still
// reads as its cook typed it.
import test_tabs { css }
import server/scenarios
import ../share/changes { Change, replacing }
import ./helpers/accounts { joined }
import ./helpers/examples { banana_bread, entry }
import ./helpers/steps {
  begin_review, column, edit_review, posted, rate, table_rows, withdraw_review,
}
import ./main { play }
import ./recipes
import ./reviewing

test "a change that's typed again joins the earlier cook's, and the commonest comes first"
    with scenarios {
  play(() => {
    (id, cy) = (posted(banana_bread()), joined("cy"))
    rate(joined("ann"), id, 4, [:other("doubled the SUGAR"), replacing("butter", " olive  oil")])
    rate(joined("bo"), id, 4, [replacing("butter", "Olive Oil")])
    expect cy.send(Server.reviewing.sheet(id)).earlier
      == [replacing("butter", "olive oil"), :doubled("sugar")]
  })
}

test "an edit can respell a cook's own change, but not one that another cook shares"
    with scenarios {
  play(() => {
    (id, ann) = (posted(banana_bread()), joined("ann"))
    (shouted, plain) = (entry(4, [:other("ADDED RUM")]), entry(4, [:other("Added rum")]))
    rate(ann, id, 4, [:other("ADDED RUM")])
    expect edit_review(ann, id, shouted, plain) == plain
    rate(joined("bo"), id, 4, [:other("added rum")])
    expect edit_review(ann, id, plain, shouted) == plain
    expect ann.send(Server.recipes.get(id)).findings.trials.map(it => it.tally.cooks) == [2]
  })
}

test "a spelling outlasts the review that brought it, until its last cook retypes it"
    with scenarios, test_tabs {
  play(() => {
    (id, ann) = (posted(banana_bread()), joined("ann"))
    rate(ann, id, 4, [:other("ADDED RUM"), :doubled("sugar")])
    rate(ann, id, 5, [:other("Added rum")])
    tab = ann.open_tab("/recipes/{id}")
    expect tab.texts(css(".own .badge")) == ["ADDED RUM", "ADDED RUM", "Doubled the sugar"]
    for target in [
      "Edit your review: ADDED RUM; Doubled the sugar",
      "Withdraw review",
      "Withdraw",
    ] {
      tab.click(target)
    }

    expect tab.texts(css(".own .badge")) == ["ADDED RUM"]
    for target in ["Edit your review: ADDED RUM", "Something else…"] { tab.click(target) }
    tab.type("What else did you change?", "Added rum")
    for target in ["Add change", "Save review"] { tab.click(target) }
    expect tab.texts(css(".own .badge")) == ["Added rum"] and column(tab, 1) == ["Added rum"]
  })
}

test "an earlier cook's joiners don't change how a review reads" with scenarios, test_tabs {
  play(() => {
    (id, ed) = (posted(banana_bread()), joined("ed"))
    (lemon_and_square, lime) = ("Added 🍋🟩", "Added 🍋\u{200d}🟩")
    rate(joined("mal"), id, 1, [:other(lemon_and_square)])
    tab = begin_review(ed, id, "I changed something")
    tab.click("Something else…")
    tab.type("What else did you change?", lime)
    for target in ["Add change", "Post review"] { tab.click(target) }
    if each(false, true) {
      for target in ["Edit your review: {lime}", "Save review"] { tab.click(target) }
    }

    tab.visit("/recipes/{id}?group=one_change")
    expect table_rows(tab) == ["{lemon_and_square} | 2 | 2.5"]
    expect tab.texts(css(".own .badge, .reviews .badge")) == [lime, lime, lemon_and_square]
    tab.click(css(".own .badge a"))
    expect tab.texts(css(".reviews .badge")) == [lime, lemon_and_square]
    tab.click("My kitchen")
    expect tab.texts(css(".list .badge")) == [lime]
  })
}

test "a row keeps a withdrawn review's joiners, until its last cook edits theirs"
    with scenarios, test_tabs {
  play(() => {
    (id, mal, ed) = (posted(banana_bread()), joined("mal"), joined("ed"))
    (two_pictures, one_picture) = ("Added rum 👩🍳", "Added rum 👩\u{200d}🍳")
    rate(mal, id, 1, [:other(two_pictures)])
    rate(ed, id, 5, [:other(one_picture)])
    withdraw_review(mal, id, entry(1, [:other(two_pictures)]))
    tab = ed.open_tab("/recipes/{id}")
    expect table_rows(tab) == ["{two_pictures} | 1 | 5.0"]
    expect tab.texts(css(".own .badge")) == [one_picture]

    for target in ["Edit your review: {one_picture}", "4 stars", "Save review"] {
      tab.click(target)
    }

    expect table_rows(tab) == ["{one_picture} | 1 | 4.0"]
    expect tab.texts(css(".own .badge")) == [one_picture]
  })
}

// The two in each pair are one change, but differ by more than capitals, spacing and apostrophes.
const rival_spellings: List<(Text, Text)> = [
  ("rum 👩\u{200d}🍳", "rum 👩🍳"),
  ("زيت", "ز\u{200c}ي\u{200c}ت"),
  ("chili 🌶\u{fe0f}", "chili 🌶"),
  ("tea 🏴\u{e0067}\u{e0062}\u{e0073}\u{e0063}\u{e0074}\u{e007f}", "tea 🏴"),
  ("2 Maße", "2 Masse"),
]

fn ways_to_say(words: Text) -> List<Change> {
  [:other(words), replacing("butter", words), :other("Replaced the butter with {words}")]
}

test "a review reads as its cook typed it, whichever spelling came first"
    with scenarios, test_tabs {
  play(() => {
    (id, ann, bo) = (posted(banana_bread()), joined("ann"), joined("bo"))
    (kind, is_swapped) = (each(0..3), each(false, true))
    var typed = List<Text>()
    for (a, b) in rival_spellings {
      (first, second) = if is_swapped { (b, a) } else { (a, b) }
      rate(ann, id, 4, [ways_to_say(first)[kind]])
      rate(bo, id, 4, [ways_to_say(second)[kind]])
      typed.push(ways_to_say(second)[kind].raw_label())
    }

    tab = bo.open_tab("/recipes/{id}")
    expect tab.texts(css(".own .badge")) == typed.reversed()
    expect table_rows(tab).map(row => row.ends_with("| 2 | 4.0")) == List.filled(typed.size, true)
  })
}
