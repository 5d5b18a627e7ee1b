// Every form that writes a review or a recipe has to keep what's been entered. List a new one here.
import test_tabs { BrowserTab, css }
import server/scenarios
import ./helpers/accounts { joined, signed_in }
import ./helpers/examples { banana_bread }
import ./helpers/steps { begin_edit, begin_review, posted, rate }
import ./main { play }

type Form = new_review | edited_review | new_recipe | edited_recipe | new_version

fn half_filled(kind: Form) -> BrowserTab {
  (id, ann) = (posted(banana_bread()), joined("ann"))
  match kind {
    :new_review | :edited_review => {
      tab = if kind == :edited_review {
        rate(ann, id, 2, [])
        begin_edit(ann, id, "I changed something")
      } else {
        begin_review(ann, id, "I changed something")
      }

      tab.click("Doubled the sugar")
      tab.type(css("textarea"), "Unfinished")
      tab
    }
    :new_recipe => begin_recipe("/new")
    :edited_recipe => begin_recipe("/recipes/{id}/edit")
    :new_version => begin_recipe("/recipes/{id}/new-version")
  }
}

fn begin_recipe(address: Str) -> BrowserTab {
  tab = signed_in("admin").open_tab(address)
  tab.type("Method", "Unfinished")
  tab.click("Add an ingredient")
  tab.click("Remove ingredient 1")
  tab.type("Ingredient 1", "rum")
  tab
}

test "each form keeps its text, its ticks and its rows" with scenarios, test_tabs {
  play(() => {
    tab = half_filled(each(Form.all))
    entered = tab.screen()
    if each(false, true) {
      tab.reload()
    } else {
      tab.click("My kitchen")
      tab.back()
    }

    shown = tab.screen()
    expect entered.lines().filter(line => not shown.contains(line)) == []
  })
}

test "Cancel throws a draft away" with scenarios, test_tabs {
  play(() => {
    tab = half_filled(each(Form.new_review, :edited_review, :edited_recipe))
    address = tab.address()
    tab.click("Cancel")
    tab.visit(address)
    expect not tab.screen().contains("Unfinished")
  })
}

test "withdrawing a review throws away the draft of an edit to it" with scenarios, test_tabs {
  play(() => {
    tab = half_filled(:edited_review)
    tab.click("Withdraw review")
    tab.click("Withdraw")
    tab.click("I made this")
    expect not tab.screen().contains("Unfinished") and not tab.screen().contains("saved")
  })
}
