// Characters that can't be seen, in what's typed today and in what an earlier release saved.
import test_tabs { BrowserTab, css, open_tab, role }
import server/scenarios { anonymous }
import ../share/changes { Change, replacing }
import ./catalog
import ./helpers/accounts { joined, returning, signed_in }
import ./helpers/examples { banana_bread }
import ./helpers/steps { begin_review, posted, rate, review_by, revise, table_rows }
import ./main { play }
import ./recipes
import ./reviewing

// The last release that saved such characters as they came wrote this in a scene.
// - Banana bread: Mal replaced the butter with "\u{202e}olive oil", and Ann with "olive oil".
// - Muffins: these have "\u{202e}sugar". In three reviews, Mal doubled that, replaced the butter
//   with "\u{2067}olive \u{200f}oil", and "Baked it for \u{202e}15\u{202c} more minutes".
// - Lentil soup: its third ingredient is "\u{200b}". Another soup has that as its title and method.
// - Loaf: Mal replaced the butter with "\u{200b}", and Ann's something else is
//   "Replaced the \u{200b} butter with lard".
const journal: [u8] = embed "unseen.journal"

// Runs a scene on that data, and gives it the id of the recipe that has this title.
fn after_upgrade(title: Str, scene: fn(Text)) {
  play(files: [("data/state.1", journal)], () => {
    scenarios.move_clock(72h)
    card = anonymous().send(Server.catalog.list()).items.first_where(it => it.title == title)
    scene(card?.id else panic("there's no such recipe"))
  })
}

test "one cook's reversed words don't become other cooks'" with scenarios, test_tabs {
  play(() => {
    (id, plain) = (posted(banana_bread()), "Baked it for 15 more minutes")
    cooks = ["ann", "bo", "cy"].map(name => joined(name))
    for cook in cooks { rate(cook, id, 3, []) }
    rate(joined("mal"), id, 1, [:other("Baked it for \u{202e}15\u{202c} more minutes")])
    for cook in cooks { rate(cook, id, 5, [:other(plain)]) }

    tab = signed_in("admin").open_tab("/recipes/{id}?group=one_change")
    (count, average, lead) = each((4, "4.0", "+1.0"), (3, "5.0", "+2.0"))
    if count == 3 {
      tab.click(css(".reviews li:last-child button"))
      tab.click("Remove it")
    }

    expect table_rows(tab) == ["{plain} | {count} | {average}"]
    expect tab.texts(css(".improvements h3")) == [plain]
    expect tab.texts(css(".reviews .badge")) == List.filled(count, Text(plain))
    tab.click(css("#comparison a"))
    expect tab.texts(css("h1, .reviews .badge")) == List.filled(count + 1, Text(plain))
    tab.visit("/")
    expect tab.texts(css(".best")) == ["{lead} {plain} ({count} cooks)"]
    form = begin_review(joined("di"), id, "I changed something")
    expect form.texts(css("[aria-label='Anything else'] .tick")) == [plain]
  })
}

test "reversed words that were saved earlier read forward, and keep their row"
    with scenarios, test_tabs {
  after_upgrade("Banana bread", id => {
    (oil, hebrew) = ("Replaced the butter with olive oil", "Replaced the butter with שמן זית")
    rum = "Added rum 👩\u{200d}🍳"
    rate(joined("bo"), id, 4, [replacing("butter", "olive oil")])
    rate(joined("di"), id, 2, [replacing("butter", "שמן זית")])
    rate(joined("ed"), id, 1, [:other(rum)])
    tab = open_tab("/recipes/{id}?group=one_change")
    expect table_rows(tab) == ["{oil} | 3 | 3.0", "{hebrew} | 1 | 2.0", "{rum} | 1 | 1.0"]
    expect tab.texts(css(".reviews .badge")) == [rum, hebrew, oil, oil, oil]
    tab.click(css("#comparison a", text: oil))
    expect tab.texts(css(".reviews strong")) == ["bo", "ann", "mal"]
  })
}

// Takes this step, and returns the lines on the screen that have a mark of direction.
fn marked_lines(tab: BrowserTab, step: fn()) -> List<Text> {
  step()
  lines = tab.screen().lines().map(line => Text(line)) + [tab.title()]
  lines.filter(line => "\u{200f}\u{202c}\u{202e}\u{2067}".chars.any(it => line.contains("{it}")))
}

// A screen that names a change belongs here.
test "no screen shows a mark of direction that was saved in a change" with scenarios, test_tabs {
  after_upgrade("Muffins", id => {
    ways: List<Change> = [
      :other("Baked it for 15 more minutes"),
      replacing("butter", "olive oil"),
      :doubled("sugar"),
    ]
    (way, dialog) = each(
      (ways[0], "Something else…"),
      (ways[1], "Replace the butter"),
      (ways[2], "Replace the sugar"),
    )
    for name in ["bo", "cy", "di"] {
      cook = joined(name)
      rate(cook, id, 2, [])
      rate(cook, id, 5, [way])
    }

    ed = joined("ed")
    rate(ed, id, 2, [])
    rate(ed, id, 2, ways)
    tab = ed.open_tab("/")
    for address in ["/", "/kitchen", "/recipes/{id}", "/recipes/{id}?group=one_change"] {
      expect marked_lines(tab, () => tab.visit(address)) == []
    }

    for target in [css(".suggestion a"), "All reviews", "I made it again", "I changed something"] {
      expect marked_lines(tab, () => tab.click(target)) == []
    }

    for target in [way.label(), dialog] { expect marked_lines(tab, () => tab.click(target)) == [] }
    expect marked_lines(tab, () => tab.press("down")) == []
    expect tab.count(role(:option)) == Int(way is not :doubled(_))

    editor_tab = returning("admin").open_tab("/recipes/{id}")
    adopting = marked_lines(editor_tab, () => editor_tab.click("Adopt: {way.label()}"))

    // The sugar's own field has the name that its editor typed.
    expect adopting.map(line => line.contains("Ingredient 3")) == [true]
    expect editor_tab.value("Ingredient 2")
      == if way is :replaced(_) { "olive oil" } else { "butter" }
  })
}

test "an unseen character doesn't give a change a row of its own" with scenarios, test_tabs {
  play(() => {
    (id, ann, lard) = (posted(banana_bread()), joined("ann"), replacing("butter", "lard"))
    rate(ann, id, 5, [:other("Replaced the \u{200b} butter with lard")])
    rate(joined("bo"), id, 4, [:other("\u{200b} Replaced the butter with lard")])
    rate(joined("cy"), id, 3, [lard])
    expect table_rows(open_tab("/recipes/{id}")) == ["Replaced the butter with lard | 3 | 4.0"]
    expect rate(ann, id, 2, [lard]) fails e and e.message.contains("already reviewed")
  })
}

test "a replacement with nothing is refused, and the form keeps what was entered"
    with scenarios, test_tabs {
  play(() => {
    (id, ann) = (posted(banana_bread()), joined("ann"))
    tab = begin_review(ann, id, "I changed something")
    tab.type(css("textarea"), "Lighter.")
    tab.click("Something else…")
    tab.type("What else did you change?", "Replaced the butter with \u{200b}")
    tab.click("Add change")
    tab.click("Post review")
    expect review_by(ann, id) == none and tab.has_text(css(".form-error"), "Say what you changed")
    expect tab.is_checked("Replaced the butter with") and tab.is_checked("4 stars")
    expect tab.value(css("textarea")) == "Lighter."
  })
}

test "a recipe's title, method or ingredient can't be just an unseen character"
    with scenarios, test_tabs {
  play(() => {
    (id, admin) = (posted(banana_bread()), signed_in("admin"))
    (address, button) = each(
      ("/new", "Post recipe"),
      ("/recipes/{id}/edit", "Save recipe"),
      ("/recipes/{id}/new-version", "Post new version"),
    )
    tab = admin.open_tab(address)
    fields = ["Title", "Serves", "Minutes", "Ingredient 1", "Method"]
    for field in fields { tab.type(field, "2") }
    for field in ["Title", "Ingredient 1", "Method"] {
      tab.type(field, " ")
      tab.click(button)
      when_blank = tab.texts(css(".field-error"))
      tab.type(field, "\u{200b}")
      tab.click(button)
      expect tab.texts(css(".field-error")) == when_blank and when_blank.size == 1
      expect tab.is_focused(field) and tab.value(field) == "\u{200b}"
      tab.type(field, "2")
    }

    expect admin.send(Server.catalog.list()).items.map(it => it.title) == ["Banana bread"]
  })
}

test "a recipe that was saved with a blank ingredient opens, and can be reviewed and edited"
    with scenarios, test_tabs {
  after_upgrade("Lentil soup", id => {
    admin = returning("admin")
    expect revise(admin, id, content => { content.minutes = 40 }) fails e
      and e.message.contains("Name an ingredient")
    tab = begin_review(joined("bo"), id, "I made it as written")
    tab.click("Post review")
    expect tab.texts(css("h1, .headline .average")) == ["Lentil soup", "4.0"]

    revise(admin, id, content => { content.minutes = 40 })
    expect admin.send(Server.recipes.get(id)).content.minutes == 40
  })
}

test "a recipe that was saved with a blank title and method opens, and can be given both"
    with scenarios, test_tabs {
  after_upgrade("\u{200b}", id => {
    tab = returning("admin").open_tab("/recipes/{id}/edit")
    tab.type("Title", "Dal")
    tab.type("Method", "Simmer.")
    tab.click("Save recipe")
    expect tab.texts(css("h1, .steps li")) == ["Dal", "Simmer."]
  })
}

test "a saved blank replacement is listed but isn't offered, and an edit joins a split row"
    with scenarios, test_tabs {
  after_upgrade("Loaf", id => {
    (ann, bo) = (returning("ann"), joined("bo"))
    (lard, blank) = ("Replaced the butter with lard", "Replaced the butter with")
    expect bo.send(Server.reviewing.sheet(id)).earlier.map(it => it.label()) == [lard]
    rate(bo, id, 3, [:other(lard)])
    tab = ann.open_tab("/recipes/{id}")
    expect table_rows(tab) == ["{lard} | 1 | 5.0", "{lard} | 1 | 3.0", "{blank} | 1 | 2.0"]
    for target in ["Edit your review: {lard}", "Save review"] { tab.click(target) }
    expect table_rows(tab) == ["{lard} | 2 | 4.0", "{blank} | 1 | 2.0"]
  })
}
