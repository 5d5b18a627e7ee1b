// What a recipe shows once its cooks have made it more than one way.
import test_tabs { css, open_tab }
import server/scenarios
import ../share/changes { Change }
import ./account { joined, signed_in }
import ./editor { posted }
import ./examples { banana_bread }
import ./main { play }
import ./recipes { column }
import ./reviewing { rate }

const cinnamon = Change.doubled("cinnamon")
const no_walnuts = Change.left_out("walnuts")

fn made_six_times() -> Text {
  (id, ann, cy) = (posted(banana_bread()), joined("ann"), joined("cy"))
  rate(ann, id, 3, [])
  rate(ann, id, 5, [cinnamon])
  rate(ann, id, 1, [cinnamon, no_walnuts])
  rate(joined("bo"), id, 4, [])
  rate(cy, id, 4, [cinnamon])
  rate(cy, id, 2, [:left_out("sugar")])
  id
}

test "each review counts in its own place, and a cook who isn't in the headline is one cook"
    with scenarios, test_tabs {
  play(() => {
    tab = open_tab("/recipes/{made_six_times()}")
    expect tab.texts(css(".headline .average")) == ["3.5"]
    expect tab.texts(css(".headline p"))
      == ["From 2 cooks who changed nothing", "Not counted: 1 who changed something"]
    expect column(tab, 1) == ["Doubled the cinnamon", "Left out the sugar"]
    expect column(tab, 2) == ["2", "1"] and column(tab, 3) == ["4.5", "2.0"]
    expect tab.texts(css("[role=tab]")) == ["As written (2)", "One change (3)", "Several (1)"]
  })
}

test "a cook's kitchen lists each of their reviews" with scenarios, test_tabs {
  play(() => {
    _ = made_six_times()
    tab = signed_in("ann").open_tab("/kitchen")
    expect tab.texts(css(".list a")) == ["Banana bread", "Banana bread", "Banana bread"]
    expect tab.texts(css(".list .badge")) == [
      "Doubled the cinnamon",
      "Left out the walnuts",
      "Doubled the cinnamon",
      "Made it as written",
    ]
  })
}

test "a cook who tried a change both ways is counted, and shown with both ratings"
    with scenarios, test_tabs {
  play(() => {
    tab = open_tab("/recipes/{made_six_times()}")
    expect column(tab, 6) == ["1 more, 0 the same, 0 fewer", "Nobody yet"]
    expect tab.count(css(".as-written")) == 0
    tab.click("One change (3)")
    expect tab.texts(css(".reviews strong")) == ["cy", "cy", "ann"]
      and tab.count(css(".as-written")) == 1
    expect tab.texts(css(".reviews li:last-child .as-written")) == ["Gave it 3 stars as written"]
    tab.click("Several (1)")
    expect tab.count(css(".as-written")) == 0
  })
}
