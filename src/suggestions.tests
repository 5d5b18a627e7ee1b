import test_tabs { css, open_tab }
import server/scenarios
import ../share/ratings { Tally, Verdict, untried }
import ./editor
import ./helpers/accounts { joined, signed_in }
import ./helpers/crowds { with_better_rated_rival }
import ./helpers/steps { rate }
import ./main { play }
import ./recipes

fn trial(words: Str, verdict: Verdict, is_confirmed: Bool = false) -> Trial {
  tally = Tally { cooks: 4, stars: 16 }
  Trial { change: :other(words), tally, verdict, both_ways: untried, is_confirmed }
}

// Each way is the words of its changes, separated by spaces.
fn after(ways: [Str]) -> Suggestion? {
  mine =
    ways.map(way => Rating { stars: 3, changes: way.words().list().map(it => Change.other(it)) })
  next(mine, [
    trial("Mace", :helps, is_confirmed: true),
    trial("Rum", :helps),
    trial("Clove", :helps),
    trial("Salt", :no_difference),
    trial("Chili", :hurts),
    trial("Lime", :too_early),
  ])
}

test "as written comes first, and then each unconfirmed help that the cook hasn't made alone" {
  expect after([]) == none
  expect after(["Rum"]) == :as_written and after(["Rum Clove"]) == :as_written
  expect after(["Rum Clove", ""]) == :change(:other("Rum"))
  expect after(["", each("Rum", "RUM")]) == :change(:other("Clove"))
  expect after(["Clove", "", "Rum"]) == none
}

test "each cook is told what to try next, and the form still starts blank"
    with scenarios, test_tabs {
  play(() => {
    address = "/recipes/{with_better_rated_rival()}"
    for name in ["ann", "bo", "cy", "di"] {
      expect signed_in(name).open_tab(address).texts(css(".suggestion"))
        == ["Next time, try just this change: “Left out the walnuts”."]
    }

    for name in ["ed", "flo", "gus"] {
      expect signed_in(name).open_tab(address).texts(css(".suggestion"))
        == ["Next time, try making it as written."]
    }

    expect joined("hal").open_tab(address).count(css(".suggestion")) == 0
    expect open_tab(address, browser: "visitor").count(css(".suggestion")) == 0

    tab = signed_in(each("ann", "ed")).open_tab(address)
    tab.click("I made it again")
    expect tab.is_visible("Post review") and tab.count(css("input:checked")) == 0
  })
}

test "a cook who may not add a review gets no suggestion" with scenarios {
  play(() => {
    (id, ed) = (with_better_rated_rival(), signed_in("ed"))
    expect ed.send(Server.recipes.get(id)).suggestion == :as_written
    if each(false, true) {
      signed_in("admin").send(Server.editor.set_retired(id, true))
    } else {
      for number in 2..=10 { rate(ed, id, 3, [:other("Spice {number}")]) }
    }

    expect ed.send(Server.recipes.get(id)).suggestion == none
  })
}
