import test_tabs { css, open_tab }
import server/scenarios
import ./editor { posted }
import ./examples { banana_bread }
import ./main { play }

test "a visitor reads a recipe" with scenarios, test_tabs {
  play(() => {
    _ = posted(banana_bread())
    tab = open_tab("/")
    tab.click("Banana bread")
    expect tab.texts(css(".facts li")) == ["1 hr 15 min", "Serves 8", "Admin, Mar 1, 2027"]
    expect tab.texts(css(".ingredients strong"))
      == ["3", "115 g", "150 g", "250 g", "1/2 tsp", "60 g"]
    expect tab.texts(css(".ingredients span"))
      == ["ripe bananas", "butter", "sugar", "flour", "cinnamon", "walnuts"]
    expect tab.texts(css(".steps li"))
      == ["Mash the bananas with the butter and sugar.", "Fold in the rest.", "Bake for an hour."]
  })
}

test "a link to a recipe that isn't there says so" with scenarios, test_tabs {
  play(() => {
    expect open_tab("/recipes/gone").is_visible("That recipe isn't here. It may have been deleted.")
  })
}
