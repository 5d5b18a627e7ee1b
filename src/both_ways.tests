// What a recipe shows once its cooks have made it more than one way.
import test_tabs { BrowserTab, css, open_tab }
import server/scenarios
import ../share/changes { Change }
import ./helpers/accounts { joined, signed_in }
import ./helpers/crowds { confirmed_by_four, try_cinnamon, with_better_rated_rival }
import ./helpers/examples { banana_bread }
import ./helpers/steps { column, posted, rate }
import ./main { play }

const cinnamon = Change.doubled("cinnamon")
const no_walnuts = Change.left_out("walnuts")

fn made_six_times() -> Text {
  (id, ann, cy) = (posted(banana_bread()), joined("ann"), joined("cy"))
  rate(ann, id, 3, [])
  rate(ann, id, 5, [cinnamon])
  rate(ann, id, 1, [cinnamon, no_walnuts])
  rate(joined("bo"), id, 4, [])
  rate(cy, id, 4, [cinnamon])
  rate(cy, id, 2, [:left_out("sugar")])
  id
}

test "each review counts in its own place, and a cook who isn't in the headline is one cook"
    with scenarios, test_tabs {
  play(() => {
    tab = open_tab("/recipes/{made_six_times()}")
    expect tab.texts(css(".headline .average")) == ["3.5"]
    expect tab.texts(css(".headline p"))
      == ["From 2 cooks who changed nothing", "Not counted: 1 who changed something"]
    expect column(tab, 1) == ["Doubled the cinnamon", "Left out the sugar"]
    expect column(tab, 2) == ["2", "1"] and column(tab, 3) == ["4.5", "2.0"]
    expect tab.texts(css("[role=tab]")) == ["As written (2)", "One change (3)", "Several (1)"]
  })
}

test "a cook's kitchen lists each of their reviews" with scenarios, test_tabs {
  play(() => {
    _ = made_six_times()
    tab = signed_in("ann").open_tab("/kitchen")
    expect tab.texts(css(".list a")) == ["Banana bread", "Banana bread", "Banana bread"]
    expect tab.texts(css(".list .badge")) == [
      "Doubled the cinnamon",
      "Left out the walnuts",
      "Doubled the cinnamon",
      "Made it as written",
    ]
  })
}

test "a cook who tried a change both ways is counted, and shown with both ratings"
    with scenarios, test_tabs {
  play(() => {
    tab = open_tab("/recipes/{made_six_times()}")
    expect column(tab, 6) == ["1 more, 0 the same, 0 fewer", "Nobody yet"]
    expect tab.count(css(".as-written")) == 0
    tab.click("One change (3)")
    expect tab.texts(css(".reviews strong")) == ["cy", "cy", "ann"]
      and tab.count(css(".as-written")) == 1
    expect tab.texts(css(".reviews li:last-child .as-written")) == ["Gave it 3 stars as written"]
    tab.click("Several (1)")
    expect tab.count(css(".as-written")) == 0
  })
}

// The headline, and then the first row's rating, verdict and counts.
fn figures(tab: BrowserTab) -> Text {
  tab.reload()
  (tab.texts(css(".headline .average")) + [3, 5, 6].map(at => column(tab, at)[0])).join(" | ")
}

fn marks(tab: BrowserTab) -> List<Text> { tab.texts(css(".improvements .badge")) }

test "a change is confirmed, outlasts a tie, and needs two more for one who disagrees"
    with scenarios, test_tabs {
  play(() => {
    id = confirmed_by_four()
    tab = open_tab("/recipes/{id}")
    expect figures(tab) == "3.0 | 4.0 | Confirmed | 4 more, 0 the same, 0 fewer"
    expect marks(tab) == ["Confirmed"] and tab.has_text(css(".rule"), "Confirmed once at least 4")

    try_cinnamon("ed", id, 4, 4)
    expect figures(tab) == "3.2 | 4.0 | Confirmed | 4 more, 1 the same, 0 fewer"

    try_cinnamon("flo", id, 4, 3)
    expect figures(tab) == "3.3 | 3.8 | Seems to help | 4 more, 1 the same, 1 fewer"
    expect marks(tab) == ["Not confirmed yet"]

    for name in ["gus", "hal"] { try_cinnamon(name, id, 3, 4) }
    expect figures(tab) == "3.3 | 3.9 | Confirmed | 6 more, 1 the same, 1 fewer"
    expect marks(tab) == ["Confirmed"]
    expect tab.texts(css(".both-ways"))
      == ["Stars from cooks who tried both ways: 6 more, 1 the same, 1 fewer"]
  })
}

test "a change that makes no difference to the averages isn't confirmed" with scenarios, test_tabs {
  play(() => {
    id = confirmed_by_four()
    for name in ["ed", "flo", "gus", "hal"] { rate(joined(name), id, 5, []) }
    tab = open_tab("/recipes/{id}")
    expect figures(tab) == "4.0 | 4.0 | No clear difference | 4 more, 0 the same, 0 fewer"
    expect marks(tab) == []
  })
}

test "a confirmed change comes before a better rated one, until a removal undoes it"
    with scenarios, test_tabs {
  play(() => {
    _ = with_better_rated_rival()
    tab = signed_in("admin").open_tab("/")
    expect tab.texts(css(".best")) == ["+1.0 Doubled the cinnamon (4 cooks)"]
    expect tab.texts(css(".cards .badge")) == ["Confirmed"]
    tab.click("Banana bread")
    expect tab.texts(css(".improvements .lead")) == ["+1.0", "+2.0"]
    expect marks(tab) == ["Confirmed", "Not confirmed yet"] and tab.count(css(".both-ways")) == 1
    expect column(tab, 1) == ["Doubled the cinnamon", "Left out the walnuts"]
    expect column(tab, 1).all(label => tab.is_visible("Adopt: {label}"))

    tab.click("Remove the review by ann: Made it as written")
    tab.click("Remove it")
    expect tab.texts(css(".headline .average")) == ["3.0"]
    expect tab.texts(css(".headline p"))
      == ["From 3 cooks who changed nothing", "Not counted: 4 who changed something"]
    expect tab.is_visible("An admin has removed 1 review of this recipe.")
    expect tab.texts(css(".improvements h3")) == ["Left out the walnuts", "Doubled the cinnamon"]
    expect tab.texts(css(".improvements li:last-child p")) == [
      "4.0 stars from 4 cooks who changed only this",
      "Stars from cooks who tried both ways: 3 more, 0 the same, 0 fewer",
    ]
    expect marks(tab) == ["Not confirmed yet", "Not confirmed yet"]
    tab.visit("/")
    expect tab.texts(css(".best")) == ["+2.0 Left out the walnuts (3 cooks)"]
    expect tab.count(css(".cards .badge")) == 0
  })
}
