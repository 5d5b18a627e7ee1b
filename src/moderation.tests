import tasks
import test_tabs { css, open_tab }
import server/scenarios
import ../share/ratings { Group }
import ./helpers/accounts { invited, joined, signed_in }
import ./helpers/examples { banana_bread, entry }
import ./helpers/steps { edit_review, posted, rate, review_by }
import ./main { play }
import ./people
import ./recipes

test "an admin removes a review, and the recipe says so" with scenarios, test_tabs {
  play(() => {
    id = posted(banana_bread())
    rate(joined("ann"), id, 4, [])
    rate(joined("spammer"), id, 1, [], comment: "Buy my pans")
    tab = signed_in("admin").open_tab("/recipes/{id}")
    tab.click("Remove the review by spammer: Made it as written")
    tab.click("Remove it")

    visitor = open_tab("/recipes/{id}", browser: "visitor")
    expect visitor.texts(css(".headline .average")) == ["4.0"]
    expect visitor.is_visible("An admin has removed 1 review of this recipe.")
  })
}

test "an editor can't remove a review" with scenarios, test_tabs {
  play(() => {
    (id, (edie, _)) = (posted(banana_bread()), invited("edie", :editor))
    rate(joined("ann"), id, 1, [])
    expect not edie.open_tab("/recipes/{id}")
      .is_visible("Remove the review by ann: Made it as written")
    seen = Seen.of(edie.send(Server.reviews.list(id, :as_written, 1)).page.items[0].shown)
    expect edie.send(Server.moderation.remove_review(id, seen)) fails e and e.kind is :forbidden
  })
}

test "admins who remove reviews at the same time count each of them once"
    with scenarios, test_tabs {
  play(() => {
    (id, first, (second, _)) = (posted(banana_bread()), signed_in("admin"), invited("al", :admin))
    for name in ["ann", "bo", "cy"] { rate(joined(name), id, 1, []) }
    shown = first.send(Server.reviews.list(id, :as_written, 1)).page.items
    removals = shown[..2].flat_map(item => {
      removing = Server.moderation.remove_review(id, Seen.of(item.shown))
      [first.new_call(removing), second.new_call(removing)]
    })

    expect tasks.map(removals, call => call.send()).all(reply => reply.status() == 200)
    dish = first.send(Server.recipes.get(id))
    expect dish.removed_reviews == 2 and dish.review_count == 1
    expect open_tab("/recipes/{id}").is_visible("An admin has removed 2 reviews of this recipe.")
  })
}

test "a review isn't removed if its cook has edited it since the admin looked" with scenarios {
  play(() => {
    (id, ann, admin) = (posted(banana_bread()), joined("ann"), signed_in("admin"))
    rate(ann, id, 1, [], comment: "Buy my pans")
    seen = Seen.of(admin.send(Server.reviews.list(id, :as_written, 1)).page.items[0].shown)
    _ = edit_review(ann, id, entry(1, comment: "Buy my pans"), entry(1))
    expect admin.send(Server.moderation.remove_review(id, seen)) fails e
      and e.message.contains("changed")
    dish = ann.send(Server.recipes.get(id))
    expect dish.removed_reviews == 0 and dish.review_count == 1
  })
}

test "a disabled cook's review counts until an admin removes it" with scenarios {
  play(() => {
    (id, (ann, ann_id), admin) = (posted(banana_bread()), invited("ann"), signed_in("admin"))
    rate(ann, id, 1, [])
    admin.send(Server.people.set_disabled(ann_id, true))
    expect admin.send(Server.recipes.get(id)).findings.headline.cooks == 1
    seen = Seen.of(admin.send(Server.reviews.list(id, :as_written, 1)).page.items[0].shown)
    admin.send(Server.moderation.remove_review(id, seen))
    expect admin.send(Server.recipes.get(id)).findings.headline.cooks == 0
  })
}

test "each of a cook's reviews is removed alone, and counts as one" with scenarios {
  play(() => {
    (id, ann, admin) = (posted(banana_bread()), joined("ann"), signed_in("admin"))
    rate(ann, id, 1, [])
    rate(ann, id, 2, [:doubled("sugar")])
    rate(ann, id, 3, [:doubled("butter")])
    newest =
      Group.all[..2].map(group => admin.send(Server.reviews.list(id, group, 1)).page.items[0])
    for item in newest {
      admin.send(Server.moderation.remove_review(id, Seen.of(item.shown)))
    }

    expect admin.send(Server.recipes.get(id)).removed_reviews == 2
    expect review_by(ann, id) == entry(2, [:doubled("sugar")])
  })
}
