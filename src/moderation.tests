import test_tabs { css, open_tab }
import server/scenarios
import ./account { joined, signed_in }
import ./editor { posted }
import ./examples { banana_bread }
import ./main { play }
import ./people { invited }
import ./reviewing { rate }

test "an admin removes a review, and the recipe says so" with scenarios, test_tabs {
  play(() => {
    id = posted(banana_bread())
    rate(joined("ann"), id, 4, [])
    rate(joined("spammer"), id, 1, [], comment: "Buy my pans")
    tab = signed_in("admin").open_tab("/recipes/{id}")
    tab.click("Remove the review by spammer")
    tab.click("Remove it")

    visitor = open_tab("/recipes/{id}", browser: "visitor")
    expect visitor.texts(css(".headline .average")) == ["4.0"]
    expect visitor.is_visible("An admin has removed 1 review of this recipe.")
  })
}

test "an editor can't remove a review" with scenarios, test_tabs {
  play(() => {
    (id, (edie, _)) = (posted(banana_bread()), invited("edie", :editor))
    rate(joined("ann"), id, 1, [])
    expect not edie.open_tab("/recipes/{id}").is_visible("Remove the review by ann")
    seen = Seen.of(edie.send(Server.reviews.list(id, :as_written, 1)).page.items[0])
    expect edie.send(Server.moderation.remove_review(id, seen)) fails e and e.kind is :forbidden
  })
}
