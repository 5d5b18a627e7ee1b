// Follows the steps under "Trying it" in README.md.
import test_tabs { css, open_tab }
import server/scenarios
import ./helpers/accounts { join_by_form, sign_in_by_form }
import ./main { play }

test "a newcomer gets from an empty server to a change that seems to help"
    with scenarios, test_tabs {
  play(() => {
    tab = open_tab("/")
    tab.click("Sign in or join")
    sign_in_by_form(tab, "admin", "a-password")
    tab.click("Post a recipe")
    tab.type("Title", "Toast")
    tab.type("Serves", "1")
    tab.type("Minutes", "5")
    tab.type("Ingredient 1", "bread")
    tab.click("Add an ingredient")
    tab.type("Ingredient 2", "butter")
    tab.type("Method", "Toast it and butter it.")
    tab.click("Post recipe")

    for name in ["ann", "bo", "cy"] {
      for target in ["Account menu", "Sign out", "Sign in or join"] { tab.click(target) }
      join_by_form(tab, name)
      for target in ["Toast", "I made this", "3 stars", "I made it as written", "Post review"] {
        tab.click(target)
      }

      for target in ["I made it again", "5 stars", "I changed something"] { tab.click(target) }
      for target in ["Doubled the butter", "Post review"] { tab.click(target) }
    }

    expect tab.texts(css(".headline .average, .headline p"))
      == ["3.0", "From 3 cooks who changed nothing"]
    expect tab.texts(css(".improvements .lead, .improvements h3")) == ["+2.0", "Doubled the butter"]
  })
}
