// Whoever chose a recipe's ingredients doesn't rate them.
import calls { Edit }
import tasks
import test_tabs { css }
import server/scenarios
import ../share/recipe { Content, Ingredient }
import ./editor
import ./helpers/accounts { invited, signed_in }
import ./helpers/examples { banana_bread, bread_review, lentil_soup }
import ./helpers/steps { posted, rate, revise }
import ./main { play }
import ./people
import ./recipes
import ./reviewing

const reason = "You changed this recipe's ingredients, so it's for others to rate."

test "the bar outlasts an undo, a demotion and a restart, but a new version doesn't inherit it"
    with scenarios, test_tabs {
  play(() => {
    (id, admin) = (posted(banana_bread()), signed_in("admin"))
    ((bo, bo_id), (cy, _)) = (invited("bo", :editor), invited("cy", :editor))
    revise(bo, id, it => { it.ingredients[4].amount = "2 tsp" })
    revise(bo, id, it => { it.ingredients = banana_bread().ingredients })
    expect bo.send(Server.reviewing.add(id, bread_review(5))) fails e and e.message == reason
    revise(cy, id, it => { it.method = "Mix and bake." })
    rate(cy, id, 4, [])

    admin.send(Server.people.set_role(bo_id, :cook))
    scenarios.kill()
    scenarios.start([])
    cook = signed_in("bo")
    expect cook.send(Server.reviewing.add(id, bread_review(5))) fails e and e.message == reason
    tab = cook.open_tab("/recipes/{id}")
    expect tab.texts(css(".prompt")) == [reason]
    tab.visit("/recipes/{id}/review")
    expect tab.is_visible(reason) and not tab.is_visible("Post review")

    rate(cook, admin.send(Server.editor.post_version(id, banana_bread())), 5, [])
  })
}

table Alteration | is_barring: Bool {
  name           | true
  capitals       | true
  amount         | true
  order          | true
  added_row      | true
  removed_row    | true
  retyped_row    | false
  all_the_rest   | false
  nothing        | false
}

test "only a change to the ingredients' names, amounts or order bars an editor" with scenarios {
  play(() => {
    (id, (bo, _)) = (posted(banana_bread()), invited("bo", :editor))
    alteration = each(Alteration.all)
    revise(bo, id, it => match alteration {
      :name => it.ingredients[1].name = "lard"
      :capitals => it.ingredients[1].name = "Butter"
      :amount => it.ingredients[1].amount = "200 g"
      :order => it.ingredients.swap(0, 1)
      :added_row => it.ingredients.push(Ingredient { id: 7, amount: "", name: "rum" })
      :removed_row => _ = it.ingredients.pop()
      :retyped_row => it.ingredients[5].id = 7
      :all_the_rest => it = Content { ..lentil_soup(), ingredients: it.ingredients }
      :nothing => {}
    })

    if alteration.is_barring {
      expect rate(bo, id, 5, []) fails e and e.message == reason
    } else {
      rate(bo, id, 5, [])
    }
  })
}

test "an editor can't rate a recipe and change its ingredients by sending both at once"
    with scenarios {
  play(() => {
    (id, (bo, _)) = (posted(banana_bread()), invited("bo", :editor))
    var richer = banana_bread(), written = bread_review(5)
    richer.ingredients[1].amount = "200 g"
    if each(false, true) { written.ingredients = richer.ingredients }
    var calls_to_race: List<scenarios.Call> = [
      bo.new_call(Server.reviewing.add(id, written)),
      bo.new_call(Server.editor.update(id, Edit.of(banana_bread(), richer))),
    ]

    if each(false, true) { calls_to_race.reverse() }
    _ = tasks.map(calls_to_race, call => call.send())
    dish = bo.send(Server.recipes.get(id))
    expect dish.review_count == if dish.content == richer { 0 } else { 1 }
  })
}
