// Reading the reviews behind a change.
import test_tabs { BrowserTab, css, in_row, open_tab }
import server/scenarios { anonymous }
import ../share/changes { Change, replacing }
import ./editor
import ./helpers/accounts { joined, signed_in }
import ./helpers/examples { banana_bread, entry }
import ./helpers/steps { edit_review, posted, rate, withdraw_review }
import ./main { play }

const cinnamon: List<Change> = [:doubled("cinnamon")]
const no_sugar: List<Change> = [:left_out("sugar")]

// Posts a recipe that five cooks have reviewed, and returns its id.
fn cooked_by_five() -> Text {
  (id, ann) = (posted(banana_bread()), joined("ann"))
  rate(ann, id, 3, [])
  rate(ann, id, 5, cinnamon, comment: "Warmer.")
  rate(joined("bo"), id, 4, [])
  rate(joined("cy"), id, 4, cinnamon)
  rate(joined("di"), id, 4, cinnamon)
  rate(joined("ed"), id, 2, no_sugar)
  id
}

fn choose_in_table(tab: BrowserTab, label: Str) { tab.click(css("#comparison a", text: label)) }

fn cooks(tab: BrowserTab) -> List<Text> { tab.texts(css(".reviews strong")) }

// All that's said above a list, with the bars last.
fn summary(tab: BrowserTab) -> Text {
  tab.texts(css("h1, .headline .average, .headline p, .spread .count, main > .empty")).join(" | ")
}

const cinnamon_summary =
  "Doubled the cinnamon | 4.3 | From 3 cooks who changed only this | 1 | 2 | 0 | 0 | 0"

const no_reviews_summary = "No such reviews | No review of this recipe has this change."

test "a visitor chooses a change in the table, reads its reviews and goes back to the rest"
    with scenarios, test_tabs {
  play(() => {
    tab = open_tab("/recipes/{cooked_by_five()}")
    choose_in_table(tab, "Doubled the cinnamon")
    expect cooks(tab) == ["di", "cy", "ann"] and summary(tab) == cinnamon_summary
    expect tab.attribute(css(".spread li:nth-child(2) .track div"), "style")?.contains("66%")
      == true
    expect tab.texts(css(".reviews li:last-child :is(.as-written, .comment)"))
      == ["Gave it 3 stars as written", "Warmer."]
    expect tab.count(css(".as-written")) == 1 and tab.count(css(".reviews button")) == 0
    tab.click("All reviews")
    expect tab.texts(css("[role=tab]")) == ["As written (2)", "One change (4)", "Several (0)"]
  })
}

test "a list's figures cover all of its pages, and another list starts on its first"
    with scenarios, test_tabs {
  play(() => {
    id = posted(banana_bread())
    for number in 1..=12 {
      (cook, oil) = (joined("cook{number}"), if number == 12 { "Olive Oil" } else { "olive oil" })
      rate(cook, id, if number <= 2 { 1 } else { 5 }, [replacing("butter", oil)])
      rate(cook, id, 3, cinnamon)
    }

    rate(joined("cook13"), posted(banana_bread()), 3, [replacing("butter", "olive oil")])
    tab = open_tab("/recipes/{id}?group=one_change&page=2")
    choose_in_table(tab, "Replaced the butter with olive oil")
    first_page = List.filled_by(10, at => "cook{12 - at}")
    whole = "Replaced the butter with olive oil | 4.3 | From 12 cooks who changed only this | 10 | 0 | 0 | 0 | 2"
    expect cooks(tab) == first_page and summary(tab) == whole
    expect tab.count(css(".reviews [aria-label='5.0 out of 5 stars']")) == 10
    tab.click("Next page")
    if each(false, true) { tab.reload() }
    expect cooks(tab) == ["cook2", "cook1"] and summary(tab) == whole
    expect tab.count(css(".reviews [aria-label='1.0 out of 5 stars']")) == 2

    choose_in_table(tab, "Doubled the cinnamon")
    expect tab.texts(css("h1")) == ["Doubled the cinnamon"] and cooks(tab) == first_page
    tab.back()
    expect cooks(tab) == ["cook2", "cook1"] and summary(tab) == whole
  })
}

test "a list follows removals, edits and withdrawals, and says when nothing is left"
    with scenarios, test_tabs {
  play(() => {
    id = cooked_by_five()
    (ann, cy, tab) =
      (signed_in("ann"), signed_in("cy"), signed_in("admin").open_tab("/recipes/{id}"))
    choose_in_table(tab, "Doubled the cinnamon")
    address = tab.address()
    for target in ["Remove the review by di: Doubled the cinnamon", "Remove it"] {
      tab.click(target)
    }

    expect cooks(tab) == ["cy", "ann"]
    expect summary(tab)
      == "Doubled the cinnamon | 4.5 | From 2 cooks who changed only this | 1 | 1 | 0 | 0 | 0"
    removal = "An admin has removed 1 review of this recipe."
    expect tab.is_visible(removal)

    _ = edit_review(cy, id, entry(4, cinnamon), entry(4, no_sugar))
    test_tabs.wait(10s)
    expect summary(tab)
      == "Doubled the cinnamon | 5.0 | From 1 cook who changed only this | 1 | 0 | 0 | 0 | 0"
    choose_in_table(tab, "Left out the sugar")
    expect cooks(tab) == ["ed", "cy"]
    expect summary(tab)
      == "Left out the sugar | 3.0 | From 2 cooks who changed only this | 0 | 1 | 0 | 1 | 0"

    withdraw_review(ann, id, entry(5, cinnamon, "Warmer."))
    tab.visit(address)
    expect cooks(tab) == [] and summary(tab) == no_reviews_summary
    tab.click("All reviews")
    expect tab.texts(css("[role=tab]")) == ["As written (2)", "One change (2)", "Several (0)"]
    expect tab.is_visible(removal)
  })
}

test "a cook's new name is on their earlier reviews, under a tab and in a list"
    with scenarios, test_tabs {
  play(() => {
    (id, ann) = (posted(banana_bread()), joined("ann"))
    rate(ann, id, 3, [])
    rate(ann, id, 5, [:doubled("sugar")])
    own_tab = ann.open_tab("/account")
    own_tab.type("Name", "Ann Lee")
    own_tab.click("Change name")

    tab = open_tab("/recipes/{id}", browser: "visitor")
    expect cooks(tab) == ["Ann Lee"]
    choose_in_table(tab, "Doubled the sugar")
    expect summary(tab)
      == "Doubled the sugar | 5.0 | From 1 cook who changed only this | 1 | 0 | 0 | 0 | 0"
    expect cooks(tab) == ["Ann Lee"]
    expect tab.texts(css(".as-written")) == ["Gave it 3 stars as written"]
  })
}

test "a list's address can be shared, whatever the change says, and outlasts retirement"
    with scenarios, test_tabs {
  play(() => {
    (id, words) = (
      posted(banana_bread()),
      each("Added 50% more rum & lime / zest? #1", "Crème + 🍌 %2F &page=2"),
    )
    rate(joined("ann"), id, 4, [:other(words)])
    tab = open_tab("/recipes/{id}")
    choose_in_table(tab, words)
    shared = open_tab(tab.address(), browser: "visitor")
    expected = "{words} | 4.0 | From 1 cook who changed only this | 0 | 1 | 0 | 0 | 0"
    expect cooks(shared) == ["ann"] and summary(shared) == expected
    signed_in("admin").send(Server.editor.set_retired(id, true))
    shared.reload()
    expect cooks(shared) == ["ann"] and summary(shared) == expected
  })
}

test "an address that names no change, or no recipe, says so" with scenarios, test_tabs {
  play(() => {
    tab = open_tab("/recipes/{posted(banana_bread())}/reviews{each("", "?change=7:Doub")}")
    expect tab.is_visible("That link doesn't name a change.")
    tab.visit("/recipes/gone/reviews?change=0:Iced")
    expect tab.is_visible("That recipe isn't here. It may have been deleted.")
  })
}

test "a made-up address can't put its own words on the page" with scenarios, test_tabs {
  play(() => {
    id = cooked_by_five()
    made_up = each(
      Change.other("Call 555 for a prize"),
      replacing("butter", "Call 555"),
      Change.doubled("Call 555"),
    )
    tab = open_tab("/recipes/{id}/reviews?change={made_up.id()}")
    expect summary(tab) == no_reviews_summary and tab.title() == "No such reviews · Banana bread"
    expect not tab.has_text(css("body"), "Call 555")
    tab.click("All reviews")
    expect tab.count(css("[role=tab]")) == 3
  })
}

test "no part of a recipe's addresses is repeated on the page or in its title"
    with scenarios, test_tabs {
  play(() => {
    (id, words) = (cooked_by_five(), "Call555")
    tab = signed_in("admin").open_tab("/")
    kinds: List<Change> = [
      :other(words),
      :left_out(words),
      :doubled(words),
      replacing(words, "oil"),
      replacing("butter", words),
    ]

    rests = kinds.map(it => "{id}/reviews?change={it.id()}") + [
      "{id}/reviews?change={words}",
      "{id}/reviews?change=8:Doubled the cinnamon&page={words}",
      "{words}/reviews?change=0:{words}",
      "{id}?group={words}",
      "{id}/review/{words}",
      "{id}/new-version?adopt=0:{words}",
      "{id}/{words}",
    ]

    for rest in rests {
      tab.visit("/recipes/{rest}")
      expect not tab.has_text(css("body"), words) and not tab.title().contains(words)
    }
  })
}

test "a list is named for as long as a review has its change, even among others"
    with scenarios, test_tabs {
  play(() => {
    (id, ann) = (posted(banana_bread()), joined("ann"))
    made: List<Change> = [:doubled("sugar"), :left_out("walnuts")]
    rate(ann, id, 4, made)
    tab = open_tab("/recipes/{id}/reviews?change=5:Doubled the {each("sugar", "SUGAR")}")
    expect tab.texts(css("h1")) == ["Doubled the sugar"]
    expect tab.title() == "Doubled the sugar · Banana bread"
    withdraw_review(ann, id, entry(4, made))
    test_tabs.wait(10s)
    expect summary(tab) == no_reviews_summary
  })
}

test "two changes that read alike have their own lists" with scenarios, test_tabs {
  play(() => {
    var content = banana_bread()
    content.ingredients[0].name = "rice"
    content.ingredients[1].name = "rice with beans"
    id = posted(content)
    rate(joined("ann"), id, 5, [replacing("rice", "beans with chili")])
    rate(joined("bo"), id, 2, [replacing("rice with beans", "chili")])
    tab = open_tab("/recipes/{id}")
    for row, cook in ["ann", "bo"] {
      tab.click(css("#comparison tbody tr:nth-child({row + 1}) a"))
      expect tab.texts(css("h1")) == ["Replaced the rice with beans with chili"]
      expect cooks(tab) == [cook]
    }
  })
}

test "a change opens the same list wherever the recipe's page names it" with scenarios, test_tabs {
  play(() => {
    (id, fay) = (cooked_by_five(), joined("fay"))
    rate(fay, id, 3, [])
    (reader, target) = each(
      (anonymous(), css(".improvements h3 a")),
      (anonymous(), in_row("cy", "Doubled the cinnamon")),
      (signed_in("ann"), css(".own .badge a")),
      (fay, css(".suggestion a")),
    )
    tab = reader.open_tab("/recipes/{id}?group=one_change")
    tab.click(target)
    expect cooks(tab) == ["di", "cy", "ann"] and summary(tab) == cinnamon_summary
    choose_in_table(tab, "Left out the sugar")
    expect cooks(tab) == ["ed"]
    expect summary(tab)
      == "Left out the sugar | 2.0 | From 1 cook who changed only this | 0 | 0 | 0 | 1 | 0"
  })
}

test "a review with several changes is listed under each, and counts for none"
    with scenarios, test_tabs {
  play(() => {
    id = cooked_by_five()
    rate(signed_in("ann"), id, 1, cinnamon + [:other("Added rum")])
    rate(signed_in("bo"), id, 1, no_sugar + cinnamon)
    tab = open_tab("/recipes/{id}?group=several_changes")
    tab.click(in_row("bo", "Doubled the cinnamon"))
    expect cooks(tab) == ["bo", "ann", "di", "cy", "ann"]
    expect summary(tab)
      == "Doubled the cinnamon | 4.3 | From 3 cooks who changed only this | Not counted: 2 reviews with other changes too | 1 | 2 | 0 | 0 | 0"

    // Under its tab, such a review doesn't show its cook's as-written stars either.
    expect tab.count(css(".as-written")) == 1 and tab.count(css("li:last-child .as-written")) == 1
    tab.click("Added rum")
    expect cooks(tab) == ["ann"]
    expect summary(tab)
      == "Added rum | Nobody has rated this change on its own yet | Not counted: 1 review with other changes too"
  })
}

test "on a phone, a long change fits the screen, and the way back lands at the reviews"
    with scenarios, test_tabs {
  play(() => {
    (id, words) = (cooked_by_five(), "W".repeat(100))
    rate(signed_in("ann"), id, 4, [:other(words)])
    tab = signed_in("admin").open_tab("/recipes/{id}?group=one_change")
    tab.resize(390, 800)
    expect not tab.overflows_horizontally(css("html"))
    tab.click(css(".reviews a", text: words))
    expect cooks(tab) == ["ann"] and not tab.overflows_horizontally(css("html"))
    expect 0.0 <= tab.bounding_box(css("h1")).y < 400.0
    for box in tab.bounding_boxes(css("h1, .scoreboard, .reviews a, #comparison a")) {
      expect box.x >= 0.0 and box.x + box.width <= 390.0
    }

    tab.click("All reviews")
    expect 0.0 <= tab.bounding_box(css("[role=tablist]")).y < 700.0
  })
}
