import server/scenarios { TestClient, anonymous }
import ../share/changes { replacing }
import ../share/ratings { Stars }
import ./account { joined, signed_in }
import ./editor { posted }
import ./examples { banana_bread }
import ./main { play }

pub fn entry(stars: Stars, made: List<Change> = [], comment: Text = "") -> Entry {
  Entry { stars, cooking: if made.is_empty() { :as_written } else { :changed(made) }, comment }
}

// Reviews the recipe as it is now.
pub fn rate(cook: TestClient, id: Str, stars: Stars, made: List<Change>, comment: Text = "") {
  seen = Seen.of(cook.send(Server.reviewing.sheet(id)).ingredients)
  cook.send(Server.reviewing.add(id, seen, entry(stars, made, comment)))
}

pub fn review_by(cook: TestClient, id: Str) -> Entry? { cook.send(Server.reviewing.sheet(id)).mine }

test "a cook counts once, and can edit and withdraw their review" with scenarios {
  play(() => {
    (id, ann) = (posted(banana_bread()), joined("ann"))
    rate(ann, id, 3, [])
    expect rate(ann, id, 5, []) fails e and e.message.contains("already reviewed")

    edited = entry(5, [:doubled("cinnamon")])
    _ = ann.send(Server.reviewing.update(id, Edit.of(entry(3), edited)))
    expect review_by(ann, id) == edited
    ann.send(Server.reviewing.withdraw(id, Seen.of(edited)))
    expect review_by(ann, id) == none
    expect ann.send(Server.reviewing.update(id, Edit.of(edited, entry(1)))) fails e
      and e.kind is :not_found
  })
}

test "a screen that's out of date can't overwrite or withdraw a newer review" with scenarios {
  play(() => {
    (id, ann) = (posted(banana_bread()), joined("ann"))
    rate(ann, id, 5, [:left_out("sugar")])
    expect ann.send(Server.reviewing.update(id, Edit.of(entry(3), entry(4)))) fails e
      and e.message.contains("changed")
    expect ann.send(Server.reviewing.withdraw(id, Seen.of(entry(3)))) fails e
      and e.message.contains("changed")
    expect review_by(ann, id) == entry(5, [:left_out("sugar")])
  })
}

test "neither a visitor nor the recipe's own editor can review it" with scenarios {
  play(() => {
    ingredients: List<Ingredient> = banana_bread().ingredients
    adding = Server.reviewing.add(posted(banana_bread()), Seen.of(ingredients), entry(5))
    expect anonymous().send(adding) fails e and e.kind is :signed_out
    expect signed_in("admin").send(adding) fails e and e.message.contains("You posted this recipe")
  })
}

test "changes that make no sense are refused, with the reason" with scenarios {
  play(() => {
    (id, ann) = (posted(banana_bread()), joined("ann"))
    expect rate(ann, id, 4, [:doubled("garlic")]) fails e
      and e.message.contains("isn't in this recipe")
    expect rate(ann, id, 4, [:doubled("sugar"), :left_out("sugar")]) fails e
      and e.message.contains("only one for each")
    expect rate(ann, id, 4, [replacing("sugar", "Sugar ")]) fails e
      and e.message.contains("can't replace itself")
    expect review_by(ann, id) == none
  })
}

test "a change that's typed again joins the earlier cook's, and the commonest comes first"
    with scenarios {
  play(() => {
    (id, cy) = (posted(banana_bread()), joined("cy"))
    rate(joined("ann"), id, 4, [:other("doubled the SUGAR"), replacing("butter", " olive  oil")])
    rate(joined("bo"), id, 4, [replacing("butter", "Olive Oil")])
    expect cy.send(Server.reviewing.sheet(id)).earlier
      == [replacing("butter", "olive oil"), :doubled("sugar")]
  })
}
