import test_tabs { css, open_tab }
import server/scenarios
import ../share/changes { replacing }
import ./helpers/accounts { joined, signed_in }
import ./helpers/crowds { rate_in_groups, well_reviewed }
import ./helpers/examples { banana_bread }
import ./helpers/steps { column, posted, rate }
import ./main { play }

test "a visitor reads a recipe" with scenarios, test_tabs {
  play(() => {
    _ = posted(banana_bread())
    tab = open_tab("/")
    tab.click("Banana bread")
    expect tab.texts(css(".facts li")) == ["1 hr 15 min", "Serves 8", "Admin, Mar 1, 2027"]
    expect tab.texts(css(".ingredients strong"))
      == ["3", "115 g", "150 g", "250 g", "1/2 tsp", "60 g"]
    expect tab.texts(css(".ingredients span"))
      == ["ripe bananas", "butter", "sugar", "flour", "cinnamon", "walnuts"]
    expect tab.texts(css(".steps li"))
      == ["Mash the bananas with the butter and sugar.", "Fold in the rest.", "Bake for an hour."]
  })
}

test "a link to a recipe that isn't there says so" with scenarios, test_tabs {
  play(() => {
    expect open_tab("/recipes/gone").is_visible("That recipe isn't here. It may have been deleted.")
  })
}

test "the headline and its bars count only the cooks who changed nothing"
    with scenarios, test_tabs {
  play(() => {
    rate(joined("ann"), posted(banana_bread()), 1, [])  // This is another recipe's.
    tab = open_tab("/recipes/{well_reviewed()}")
    expect tab.texts(css(".headline .average")) == ["3.8"]
    expect tab.attribute(css(".headline .stars"), "style")?.contains("76%") == true
    expect tab.texts(css(".headline p"))
      == ["From 4 cooks who changed nothing", "Not counted: 11 who changed something"]
    expect tab.texts(css(".spread .count")) == ["0", "3", "1", "0", "0"]
    expect tab.attribute(css(".spread li:nth-child(2) .track div"), "style")?.contains("75%")
      == true
  })
}

test "there's no headline until someone makes it as written" with scenarios, test_tabs {
  play(() => {
    (id, ann) = (posted(banana_bread()), joined("ann"))
    rate(ann, id, 5, [:other("Added rum")])
    tab = open_tab("/recipes/{id}")
    expect tab.is_visible("Nobody has rated it as written yet")
    rate(joined("bo"), id, 2, [])
    expect test_tabs.becomes_true(10s, () => tab.texts(css(".headline .average")) == ["2.0"])
  })
}

test "a change that helps is listed with the cooks who made it alone" with scenarios, test_tabs {
  play(() => {
    tab = open_tab("/recipes/{well_reviewed()}")
    expect tab.texts(css(".improvements h3")) == ["Doubled the cinnamon"]
    expect tab.texts(css(".improvements .lead")) == ["+0.9"]
    expect tab.texts(css(".improvements p")) == ["4.7 stars from 3 cooks who changed only this"]
    expect tab.count(css(".tip")) == 1
    expect tab.texts(css(".ingredients li:nth-child(5) .tip")) == ["Try doubling it"]
  })
}

test "every single change is compared with the headline" with scenarios, test_tabs {
  play(() => {
    tab = open_tab("/recipes/{well_reviewed()}")
    expect column(tab, 1)
      == ["Doubled the cinnamon", "Left out the sugar", "Replaced the butter with olive oil"]
    expect column(tab, 2) == ["3", "3", "1"]
    expect column(tab, 3) == ["4.7", "2.0", "5.0"]
    expect column(tab, 4) == ["+0.9", "−1.8", "+1.2"]
    expect column(tab, 5) == ["Seems to help", "Seems to hurt", "Too early to tell"]
    expect tab.attribute(css(".bar.is-behind"), "style")?.contains("22.5%") == true
  })
}

test "the page says why no change can be recommended yet" with scenarios, test_tabs {
  play(() => {
    id = posted(banana_bread())
    tab = open_tab("/recipes/{id}")
    expect tab.is_visible("Nobody has tried changing just one thing yet.")
    rate(joined("ann"), id, 5, [:other("Added rum")])
    tab.reload()
    expect column(tab, 4) == ["Nothing to compare"]
    rate(joined("bo"), id, 2, [])
    tab.reload()
    expect tab.has_text(css("main"), "made as written by 2 more cooks.")
  })
}

test "a change is recommended from its third cook, and a second comes with a caution"
    with scenarios, test_tabs {
  play(() => {
    (id, cooks) = (posted(banana_bread()), ["ann", "bo", "cy"].map(name => joined(name)))
    for cook in cooks { rate(cook, id, 3, []) }
    for cook in cooks[..2] { rate(cook, id, 5, [:left_out("walnuts")]) }
    tab = open_tab("/recipes/{id}")
    expect tab.is_visible("None so far. It takes a clearly better average from at least 3 cooks.")

    caution = "Each was tried on its own, so they may not work together."
    rate(cooks[2], id, 5, [:left_out("walnuts")])
    tab.reload()
    expect tab.texts(css(".improvements .lead")) == ["+2.0"] and not tab.is_visible(caution)
    expect tab.texts(css(".ingredients li:last-child .tip")) == ["Try leaving it out"]

    for cook in cooks { rate(cook, id, 4, [:other("Added rum")]) }
    tab.reload()
    expect tab.texts(css(".improvements .lead")) == ["+2.0", "+1.0"] and tab.is_visible(caution)
    expect tab.texts(css(".tip")) == ["Try leaving it out"]
  })
}

test "two changes whose labels read the same are rated, shown and adopted apart"
    with scenarios, test_tabs {
  play(() => {
    var content = banana_bread()
    content.ingredients[5].name = "sugar with spice"
    id = posted(content)
    rate_in_groups(id, [
      ([], [3, 3, 3]),
      ([replacing("sugar", "spice with honey")], [5, 5, 5]),
      ([replacing("sugar with spice", "honey")], [4, 4, 4]),
    ])

    tab = signed_in("admin").open_tab("/recipes/{id}")
    expect column(tab, 3) == ["5.0", "4.0"]
    expect tab.texts(css(".tip")) == ["Try spice with honey instead", "Try honey instead"]
    tab.click(css(".improvements li:nth-child(2) .adopt"))
    expect tab.value("Ingredient 3") == "sugar" and tab.value("Ingredient 6") == "honey"
  })
}

test "only a clear lead is recommended, and each change has its own count of cooks"
    with scenarios, test_tabs {
  play(() => {
    id = posted(banana_bread())
    rate_in_groups(id, [
      ([], [3, 3, 3]),
      ([:left_out("walnuts")], [4, 3, 3, 3, 3, 3]),
      ([:doubled("sugar")], [4, 4, 4, 4, 4]),
      ([replacing("butter", "oil")], [5, 5, 4, 4]),
    ])

    tab = open_tab("/")
    expect tab.texts(css(".best")) == ["+1.5 Replaced the butter with oil (4 cooks)"]
    tab.click("Banana bread")
    expect tab.texts(css(".improvements h3"))
      == ["Replaced the butter with oil", "Doubled the sugar"]
    expect tab.texts(css(".improvements p")) == [
      "4.5 stars from 4 cooks who changed only this",
      "4.0 stars from 5 cooks who changed only this",
    ]
    expect tab.texts(css(".tip")) == ["Try oil instead", "Try doubling it"]
    expect column(tab, 2) == ["4", "5", "6"]
    expect column(tab, 5) == ["Seems to help", "Seems to help", "No clear difference"]
  })
}
