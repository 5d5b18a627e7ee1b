import test_tabs { BrowserTab, css, open_tab }
import text_search
import unicode
import server/scenarios
import ./helpers/accounts { joined }
import ./helpers/crowds { well_reviewed }
import ./helpers/examples { banana_bread, lentil_soup }
import ./helpers/steps { posted, rate }
import ./main { play }

test "a new server tells a visitor that it has no recipes" with scenarios, test_tabs {
  play(() => {
    expect open_tab("/").is_visible("No recipes have been posted yet.")
  })
}

test "cards show the headline rating and the best change, and can be put in order"
    with scenarios, test_tabs {
  play(() => {
    _ = posted(Content { ..banana_bread(), title: "Muffins" })
    _ = well_reviewed()
    soup = posted(lentil_soup())
    rate(joined("ann"), soup, 4, [])
    rate(joined("bo"), soup, 5, [:doubled("lemon")])

    tab = open_tab("/")
    expect tab.texts(css(".cards h3")) == ["Lentil soup", "Banana bread", "Muffins"]
    expect tab.texts(css(".rating strong")) == ["4.0", "3.8"]
    expect tab.texts(css(".rating small"))
      == ["1 cook, as written", "4 cooks, as written", "Not yet rated as written"]
    expect tab.texts(css(".best")) == ["+0.9 Doubled the cinnamon (3 cooks)"]
    tab.type("Order", "Top rated")
    expect tab.texts(css(".cards h3")) == ["Banana bread", "Lentil soup", "Muffins"]
    tab.type("Order", "Needs cooks")
    expect tab.texts(css(".cards h3")) == ["Muffins", "Lentil soup", "Banana bread"]
  })
}

test "only the cooks who made a recipe as written decide its place in a list"
    with scenarios, test_tabs {
  play(() => {
    titles: List<Text> = ["Scones", "Muffins", "Toast", "Flapjacks"]
    ids = titles.map(title => posted(Content { ..banana_bread(), title }))
    for at, cook in ["ann", "bo", "cy", "di"].map(name => joined(name)) {
      rate(cook, ids[0], 4, [])
      if at < 3 { rate(cook, ids[1], 4, []) }
      if at < 2 { rate(cook, ids[2], 5, []) }
      rate(cook, ids[3], 5, [:doubled("sugar")])
    }

    tab = open_tab("/")
    tab.type("Order", "Top rated")
    expect tab.texts(css(".cards h3")) == titles
    expect tab.texts(css(".cards li:last-child .rating")) == ["Not yet rated as written"]
    expect tab.count(css(".best")) == 0
    tab.type("Order", "Needs cooks")
    expect tab.texts(css(".cards h3")) == titles.reversed()
  })
}

test "a recipe on a later page is found by its course or its ingredients"
    with scenarios, test_tabs {
  play(() => {
    _ = posted(lentil_soup())
    for _ in 0..12 { _ = posted(banana_bread()) }
    expect open_tab("/?page=2").texts(css(".cards h3")) == ["Lentil soup"]

    tab = open_tab("/")
    tab.type("Search", "LEMON soup")
    test_tabs.wait(1s)
    expect tab.texts(css(".cards h3")) == ["Lentil soup"]
    tab.type("Course", "Baking")
    expect tab.is_visible("No recipe matches that.")
    tab.type("Course", "All courses")
    expect tab.texts(css(".cards h3")) == ["Lentil soup"]
  })
}

test "a search needs every one of its words" {
  expect mentions(lentil_soup(), words_of("soup lemon"))
  expect mentions(lentil_soup(), words_of("SOUP\u{a0}lémon soup"))
  expect not mentions(lentil_soup(), words_of("lemon bread"))
}

test "punctuation doesn't spoil a search" with scenarios, test_tabs {
  play(() => {
    (_, _) = (posted(banana_bread()), posted(lentil_soup()))
    tab = open_tab("/")
    for search in [
      "bananas, walnuts",
      "bananas,walnuts",
      `"banana bread"`,
      "“bread banana”",
      "(walnuts).",
    ] {
      expect titles_found(tab, search) == ["Banana bread"]
    }

    expect titles_found(tab, "bananas, lentils") == []
    expect titles_found(tab, ",") == ["Lentil soup", "Banana bread"]

    var scones = Content { ..lentil_soup(), title: "Scones" }
    scones.ingredients[0].name = "baker's sugar"
    scones.ingredients[1].name = "all-purpose flour"
    _ = posted(scones)
    expect titles_found(tab, "baker's, all-purpose") == ["Scones"]
  })
}

fn titles_found(tab: BrowserTab, search: Str) -> List<Text> {
  tab.type("Search", search)
  test_tabs.wait(1s)
  tab.texts(css(".cards h3"))
}

test "any mark of punctuation is ignored at a word's ends, and only a comma splits one" {
  for range in (unicode.category_ranges("P") else panic("Unicode has punctuation")).chunks(2) {
    for code in range[0]..=range[1] {
      mark = Char(code)
      expect words_of("{mark}lemon{mark}{mark} {mark} soup.{mark}") == ["lemon", "soup"]
      expect words_of("{mark}") == []
      is_comma = mark is ',' | '،' | '、' | '﹐' | '﹑' | '，' | '､'
      inner: Text = "lemon{mark}soup"
      expected: List<Text> = if is_comma { ["lemon", "soup"] } else { [text_search.fold(inner)] }
      expect words_of(inner) == expected
    }
  }
}

test "an emoji or another symbol is still searched for" {
  expect words_of("(🌶), 5+") == ["🌶", "5+"]
}

test "with no recipes, a search of only punctuation says what an empty one does"
    with scenarios, test_tabs {
  play(() => {
    tab = open_tab("/")
    expect titles_found(tab, "“,”") == [] and tab.is_visible("No recipes have been posted yet.")
  })
}
