// An editor improves a reviewed recipe by posting a new version of it.
import test_tabs { css }
import server/scenarios
import ./helpers/accounts { joined, signed_in }
import ./helpers/crowds { rate_in_groups, well_reviewed }
import ./helpers/examples { banana_bread }
import ./helpers/steps { posted, rate }
import ./main { play }

test "an editor adopts a change in a new version, which has no reviews" with scenarios, test_tabs {
  play(() => {
    id = well_reviewed()
    expect not joined("ann").open_tab("/recipes/{id}").is_visible("Adopt")
    tab = signed_in("admin").open_tab("/recipes/{id}")
    tab.click("Adopt: Doubled the cinnamon")
    tab.type("Title", "Spiced banana bread")
    tab.click("Post new version")
    expect tab.texts(css(".ingredients strong"))
      == ["3", "115 g", "150 g", "250 g", "2 × 1/2 tsp", "60 g"]
    expect tab.is_visible("Nobody has rated it as written yet")

    tab.click("Banana bread")
    expect tab.texts(css(".ingredients strong"))[4] == "1/2 tsp"
    expect tab.texts(css(".headline .average")) == ["3.8"] and tab.is_visible("Spiced banana bread")
  })
}

test "a new version has the change that the editor is told they're adopting"
    with scenarios, test_tabs {
  play(() => {
    id = posted(banana_bread())
    rate_in_groups(id, [
      ([], [2, 2, 2]),
      ([:doubled("sugar")], [5, 5, 5]),
      ([:doubled("butter")], [4, 4, 4]),
    ])

    // Each way in comes with the amounts of butter and sugar that it should give.
    ways: List<(List<Text>, List<Text>)> = [
      (["Adopt: Doubled the sugar"], ["115 g", "2 × 150 g"]),
      (["Adopt: Doubled the butter"], ["2 × 115 g", "150 g"]),
      (["Manage", "Post a new version"], ["115 g", "150 g"]),
    ]
    ((abandoned, _), (chosen, amounts)) = (each(ways), each(ways))
    tab = signed_in("admin").open_tab("/recipes/{id}")
    for target in abandoned { tab.click(target) }
    tab.type("Title", "Better bread")
    tab.back()
    for target in chosen { tab.click(target) }
    if tab.is_visible("Continue here") { tab.click("Continue here") }
    expect [tab.value("Amount 2"), tab.value("Amount 3")] == amounts
    expect tab.screen().contains("Better bread")
  })
}

test "a new version and its original link to each other, until the new one is deleted"
    with scenarios, test_tabs {
  play(() => {
    id = posted(banana_bread())
    for cook in ["ann", "bo", "cy"].map(name => joined(name)) {
      rate(cook, id, 3, [])
      rate(cook, id, 5, [:left_out("walnuts")])
      rate(cook, id, 4, [:other("Added rum")])
    }

    tab = signed_in("admin").open_tab("/recipes/{id}")
    tab.click("Adopt: Left out the walnuts")
    tab.type("Title", "Plain loaf")
    tab.click("Post new version")
    expect tab.texts(css(".ingredients span"))
      == ["ripe bananas", "butter", "sugar", "flour", "cinnamon"]
    expect tab.is_visible("This is a new version of Banana bread.")
    tab.click("Banana bread")
    expect tab.is_visible("There's a newer version: Plain loaf.")

    for target in ["Plain loaf", "Manage", "Delete recipe", "Delete"] { tab.click(target) }
    tab.visit("/recipes/{id}")
    expect not tab.screen().contains("newer version")
    expect tab.texts(css(".headline .average")) == ["3.0"]
  })
}
