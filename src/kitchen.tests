import test_tabs { css }
import server/scenarios
import ./account { joined }
import ./editor { posted }
import ./examples { banana_bread, lentil_soup }
import ./main { play }
import ./reviewing { rate }

test "a cook's kitchen has what they've saved and reviewed, and nobody else's"
    with scenarios, test_tabs {
  play(() => {
    (bread, soup) = (posted(banana_bread()), posted(lentil_soup()))
    (ann, bo) = (joined("ann"), joined("bo"))
    rate(ann, soup, 5, [:doubled("lemon")])
    rate(bo, soup, 1, [:left_out("salt")])
    rate(ann, bread, 3, [])
    bo.send(Server.kitchen.set_saved(soup, true))

    tab = ann.open_tab("/recipes/{bread}")
    tab.click("Save")
    tab.click("My kitchen")
    expect tab.texts(css(".cards h3")) == ["Banana bread"]
    expect tab.texts(css(".list a")) == ["Banana bread", "Lentil soup"]
    expect tab.texts(css(".list .badge")) == ["Made it as written", "Doubled the lemon"]

    tab.back()
    tab.click("Saved")
    expect ann.send(Server.kitchen.mine()).saved.is_empty()
  })
}
