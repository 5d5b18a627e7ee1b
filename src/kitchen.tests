import calls { Seen }
import test_tabs { css }
import server/scenarios
import ./editor
import ./helpers/accounts { joined, signed_in }
import ./helpers/examples { banana_bread, lentil_soup }
import ./helpers/steps { posted, rate }
import ./main { play }

test "a cook's kitchen has what they've saved and reviewed, and nobody else's"
    with scenarios, test_tabs {
  play(() => {
    (bread, soup) = (posted(banana_bread()), posted(lentil_soup()))
    (ann, bo) = (joined("ann"), joined("bo"))
    rate(ann, soup, 5, [:doubled("lemon")])
    rate(bo, soup, 1, [:left_out("salt")])
    rate(ann, bread, 3, [])
    bo.send(Server.kitchen.set_saved(soup, true))

    tab = ann.open_tab("/recipes/{bread}")
    tab.click("Save")
    tab.click("My kitchen")
    expect tab.texts(css(".cards h3")) == ["Banana bread"]
    expect tab.texts(css(".list a")) == ["Banana bread", "Lentil soup"]
    expect tab.texts(css(".list .badge")) == ["Made it as written", "Doubled the lemon"]

    tab.back()
    tab.click("Saved")
    expect ann.send(Server.kitchen.mine()).saved.is_empty()
  })
}

test "saved recipes are listed once each, with the latest first, until they're deleted"
    with scenarios {
  play(() => {
    (ids, ann) = (List.filled_by(3, _ => posted(banana_bread())), joined("ann"))
    for at in [0, 1, 2, 2] { ann.send(Server.kitchen.set_saved(ids[at], true)) }
    signed_in("admin").send(Server.editor.delete(ids[1], Seen.of(banana_bread())))
    expect ann.send(Server.kitchen.mine()).saved.map(card => card.id) == [ids[2], ids[0]]
  })
}
