// What becomes of an editor's unsaved ingredients when the first review locks the list.
import test_tabs { BrowserTab, css }
import server/scenarios
import ./editor
import ./helpers/accounts { invited, joined, signed_in }
import ./helpers/examples { banana_bread }
import ./helpers/steps { posted, rate, revise }
import ./main { play }

test "a review that arrives during an edit locks the ingredients, and the rest is saved"
    with scenarios, test_tabs {
  play(() => {
    id = posted(banana_bread())
    tab = signed_in("admin").open_tab("/recipes/{id}/edit")
    tab.type("Amount 2", "200 g")
    tab.type("Method", "Mix and bake.")
    rate(joined("ann"), id, 4, [])
    expect test_tabs.becomes_true(10s, () => tab.has_text(css("form"), "ingredients are locked"))
    tab.click("Save recipe")
    expect tab.texts(css(".ingredients strong"))[1] == "115 g"
    expect tab.texts(css(".steps li")) == ["Mix and bake."]
    expect tab.is_visible("The method was edited on Mar 1, 2027, after the first review.")
  })
}

test "an edit that's taken up again after the first review keeps all but its ingredients"
    with scenarios, test_tabs {
  play(() => {
    id = posted(banana_bread())
    tab = signed_in("admin").open_tab("/recipes/{id}/edit")
    if each(false, true) { tab.type("Amount 2", "200 g") } else { tab.click("Add an ingredient") }
    tab.type("Method", "Mix and bake.")
    tab.click("My kitchen")
    rate(joined("ann"), id, 4, [])
    tab.visit("/recipes/{id}/edit")
    expect tab.texts(css(".locked li")) == banana_bread().ingredients.map(it => it.label())
    tab.click("Save recipe")
    expect tab.texts(css(".steps li")) == ["Mix and bake."]
  })
}

fn set_aside(tab: BrowserTab) -> List<Text> { tab.texts(css(".set-aside li")) }

fn says_set_aside(tab: BrowserTab) -> Bool { tab.screen().contains("set aside") }

test "ingredients that the first review sets aside can be read until the edit is over"
    with scenarios, test_tabs {
  play(() => {
    id = posted(banana_bread())
    (tab, locked) = (
      signed_in("admin").open_tab("/recipes/{id}/edit"),
      banana_bread().ingredients.map(it => it.label()),
    )
    tab.type("Ingredient 2", "coconut oil")
    tab.click("Add an ingredient")
    tab.type("Amount 7", "2 tbsp")
    tab.type("Ingredient 7", "dark rum")
    tab.type("Method", "Mash with the coconut oil and rum.")
    is_away = each(false, true)
    if is_away { tab.click("My kitchen") }
    rate(joined("ann"), id, 4, [])
    if is_away { tab.back() } else { test_tabs.wait(10s) }

    for _ in 0..2 {
      expect tab.texts(css(".locked li")) == locked
      expect tab.is_visible(
        "Your changes to the ingredients were set aside, and won't be saved. Check that the method suits the locked list."
      )
      expect set_aside(tab) == [locked[0], "115 g coconut oil"] + locked[2..] + ["2 tbsp dark rum"]
      tab.reload()
    }

    ending = each("Save recipe", "Cancel", "Discard")
    tab.click(ending)
    expect not says_set_aside(tab)
    tab.visit("/recipes/{id}")
    expect tab.texts(css(".ingredients li")).size == 6 and not tab.screen().contains("dark rum")
    is_saved = ending == "Save recipe"
    expect tab.is_visible("Mash with the coconut oil and rum.") == is_saved
    expect tab.is_visible("Method on Mar 1, 2027") == is_saved
    tab.visit("/recipes/{id}/edit")
    expect tab.texts(css(".locked li")) == locked and not says_set_aside(tab)
  })
}

// A row may be left half typed, or too long to save.
table Typing | text: Text {
  nothing    | ""
  word       | "rum"
  too_long   | "m".repeat(101)
}

// Pasting is much quicker than a key at a time.
fn Typing.enter(self, tab: BrowserTab, field: Str) {
  tab.type(field, "")
  if self != :nothing { tab.paste(field, @text) }
}

type RowEdit = amount(u8, Typing) | name(u8, Typing) | add(Typing, Typing) | remove(u8)
type RowEdits = List<RowEdit> where it.size <= 4

// Makes the edit in the form, and in a list of each row's amount and name.
fn RowEdit.make(self, tab: BrowserTab, edit rows: List<(Text, Text)>) {
  match self {
    :amount(pick, typing) => {
      typing.enter(tab, "Amount {pick % rows.size + 1}")
      rows[pick % rows.size].0 = typing.text
    }
    :name(pick, typing) => {
      typing.enter(tab, "Ingredient {pick % rows.size + 1}")
      rows[pick % rows.size].1 = typing.text
    }
    :add(amount, name) => {
      tab.click("Add an ingredient")
      rows.push((amount.text, name.text))
      amount.enter(tab, "Amount {rows.size}")
      name.enter(tab, "Ingredient {rows.size}")
    }
    :remove(pick) => {
      tab.click("Remove ingredient {pick % rows.size + 1}")
      _ = rows.remove(pick % rows.size)
    }
  }
}

type Setback = reload | reopen | invalid_save | refused_save | offline_save | overtaken_save
type Setbacks = List<Setback> where it.size <= 3

test "whatever an editor had typed, it can be read after each setback, and the rest is saved" (
  edits: RowEdits,
  is_away: Bool,
  setbacks: Setbacks,
) with scenarios, test_tabs {
  set_time_limit(2m)
  play(() => {
    (id, admin) = (posted(banana_bread()), signed_in("admin"))
    var tab = admin.open_tab("/recipes/{id}/edit")
    var rows = banana_bread().ingredients.map(it => (Text(it.amount), Text(it.name)))
    for row_edit in edits { row_edit.make(tab, edit rows) }
    tab.type("Method", "Mix.")
    if is_away { tab.click("My kitchen") }
    rate(joined("ann"), id, 4, [])
    if is_away { tab.back() } else { test_tabs.wait(10s) }

    locked = banana_bread().ingredients.map(it => it.label())
    typed = rows.map(row => Text("{row.0} {row.1}".trim())).filter(line => line != "")
    expected: List<Text> = if typed == locked { [] } else { typed }
    expect set_aside(tab) == expected and says_set_aside(tab) == (typed != locked)
    for setback in setbacks {
      match setback {
        :reload => tab.reload()
        :reopen => {
          tab.close()
          tab = admin.open_tab("/recipes/{id}/edit")
        }
        :invalid_save | :refused_save => {
          title = tab.value("Title")
          tab.type("Title", if setback == :invalid_save { "" } else { "\u{200b}" })
          tab.click("Save recipe")
          tab.type("Title", title)
        }
        :offline_save => {
          tab.set_network(:offline)
          tab.click("Save recipe")
          test_tabs.wait(1m)
          tab.set_network(:ok)
          test_tabs.wait(1m)
        }
        :overtaken_save => {
          revise(admin, id, content => { content.minutes += 1 })
          tab.click("Save recipe")
        }
      }

      expect set_aside(tab) == expected and tab.texts(css(".locked li")) == locked
    }

    tab.click("Save recipe")
    saved = admin.send(Server.editor.manuscript(id)).content
    expect saved.method == "Mix." and saved.ingredients == banana_bread().ingredients
    tab.visit("/recipes/{id}/edit")
    expect not says_set_aside(tab) and not tab.is_visible("Discard")
  })
}

test "another editor's changes to the ingredients aren't taken for one's own"
    with scenarios, test_tabs {
  play(() => {
    (id, admin) = (posted(banana_bread()), signed_in("admin"))
    tab = admin.open_tab("/recipes/{id}/edit")
    (has_rival_name, is_away) = (each(false, true), each(false, true))
    if has_rival_name { tab.type("Ingredient 2", "coconut oil") }
    tab.type("Method", "Mix.")
    if is_away { tab.click("My kitchen") }
    revise(invited("edie", :editor).0, id, content => { content.ingredients[1].name = "lard" })
    rate(joined("ann"), id, 4, [])
    if is_away { tab.back() } else { test_tabs.wait(10s) }
    expect tab.texts(css(".locked li"))[1] == "115 g lard"
    expect says_set_aside(tab) == has_rival_name

    // The form stops once to point out Edie's edit.
    if has_rival_name or not is_away { tab.click("Save recipe") }
    if has_rival_name {
      tab.click("Keep mine")
      expect set_aside(tab)[1] == "115 g coconut oil"
    }

    tab.click("Save recipe")
    expect tab.texts(css(".ingredients span"))[1] == "lard"
    expect tab.texts(css(".steps li")) == ["Mix."]
  })
}

test "a Save that crosses the first review is refused, and then sets the ingredients aside"
    with scenarios, test_tabs {
  play(() => {
    (id, ann) = (posted(banana_bread()), joined("ann"))
    tab = signed_in("admin").open_tab("/recipes/{id}/edit")
    tab.type("Ingredient 2", "coconut oil")
    tab.type("Method", "Mix.")
    tab.set_network(:late_request(5s))
    tab.click("Save recipe")
    rate(ann, id, 4, [])
    tab.set_network(:ok)
    test_tabs.wait(30s)
    expect tab.has_text(css(".form-error"), "its ingredients can't change")
    expect set_aside(tab)[1] == "115 g coconut oil"
    tab.click("Save recipe")
    expect tab.texts(css(".steps li")) == ["Mix."]
  })
}
