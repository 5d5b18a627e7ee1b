import test_tabs { BrowserTab, css }
import server/scenarios { anonymous, kill, start }
import ./account { joined, signed_in }
import ./examples { banana_bread }
import ./main { play }
import ./catalog

// Has the admin post a recipe, and returns its id.
pub fn posted(content: Content) -> Text { signed_in("admin").send(Server.editor.post(content)) }

test "neither a cook nor a visitor can post a recipe" with scenarios {
  play(() => {
    posting = Server.editor.post(banana_bread())
    expect joined("ann").send(posting) fails e and e.kind is :forbidden
    expect anonymous().send(posting) fails e and e.kind is :signed_out
  })
}

test "a recipe is posted once, even if it's sent again after a restart" with scenarios {
  play(() => {
    same_call = signed_in("admin").with_header("idempotency-key", "k1")
    id = same_call.send(Server.editor.post(banana_bread()))
    kill()
    start([])
    expect same_call.send(Server.editor.post(banana_bread())) == id
    expect anonymous().send(Server.catalog.list()).size == 1
  })
}

// ## Through the page

fn fill_in_toast(tab: BrowserTab) {
  tab.type("Title", "Toast")
  tab.type("Course", "Breakfast")
  tab.type("Serves", "1")
  tab.type("Minutes", "5")
  tab.type("Method", "Toast the bread.\nButter it.")
  for at, name in ["butter", "jam", "bread"] {
    if at > 0 { tab.click("Add an ingredient") }
    tab.type("Ingredient {at + 1}", name)
  }
}

test "an editor lists ingredients, rearranges them, and posts the recipe"
    with scenarios, test_tabs {
  play(() => {
    tab = signed_in("admin").open_tab("/")
    tab.click("Post a recipe")
    fill_in_toast(tab)
    tab.click("Remove ingredient 2")
    tab.press_in(css(".ingredient-rows li:first-child > button"), "space")
    tab.press("down")
    tab.press("space")
    tab.click("Post recipe")
    expect tab.texts(css("h1")) == ["Toast"] and tab.is_visible("Breakfast")
    expect tab.texts(css(".ingredients span")) == ["bread", "butter"]
  })
}

test "an ingredient can't be listed twice" with scenarios, test_tabs {
  play(() => {
    tab = signed_in("admin").open_tab("/new")
    fill_in_toast(tab)
    tab.type("Ingredient 3", " Butter")
    tab.click("Post recipe")
    expect tab.has_text(css(".field-error"), "That's listed twice.")
  })
}

test "a cook isn't offered the form" with scenarios, test_tabs {
  play(() => {
    tab = joined("ann").open_tab("/")
    expect not tab.is_visible("Post a recipe")
    tab.visit("/new")
    expect tab.is_visible("Only an editor can post a recipe.")
  })
}
