// Opens data from the last release in which a cook had just one review of a recipe.
import test_tabs
import time
import server/scenarios { anonymous }
import ../share/ratings { Group, Tally }
import ./catalog
import ./helpers/accounts { returning }
import ./helpers/examples { entry }
import ./helpers/steps { rate, reviews_by }
import ./main { play }
import ./recipes
import ./reviews

// That release wrote this in a scene. Edie changed a recipe's ingredients, four cooks reviewed it
// over three days, and then the admin removed the last review and edited the method.
const journal: [u8] = embed "upgrade.journal"

fn listed(id: Str) -> List<Text> {
  items =
    Group.all.flat_map(group => anonymous().send(Server.reviews.list(id, group, 1)).page.items)
  items.map(item => {
    reviews.ShownReview { cook, rating, comment, written_at, .. } = item.shown
    way = rating.changes.map(change => change.label()).join(", ")
    "{cook} | {time.date(written_at)} | {rating.stars} | {way} | {comment}"
  })
}

test "older data opens as it was, and its cooks can edit their reviews and add more"
    with scenarios, test_tabs {
  play(files: [("data/state.1", journal)], () => {
    scenarios.move_clock(72h)
    id = anonymous().send(Server.catalog.list()).items[0].id
    expect listed(id) == [
      "ann | 2027-03-01 | 3 |  | Plain.",
      "bo | 2027-03-02 | 5 | Doubled the cinnamon | ",
      "cy | 2027-03-03 | 2 | Doubled the cinnamon, Left out the walnuts | ",
    ]

    dish = anonymous().send(Server.recipes.get(id))
    expect dish.is_locked and dish.removed_reviews == 1 and dish.uncounted_cooks == 2
    expect dish.method_revised_at.map(it => "{time.date(it)}") == "2027-03-03"
    expect dish.findings.headline == Tally { cooks: 1, stars: 3 }
    expect dish.findings.trials.map(it => (it.tally, it.is_confirmed))
      == [(Tally { cooks: 1, stars: 5 }, false)]
    expect rate(returning("edie"), id, 5, []) fails e
      and e.message.contains("You changed this recipe's")

    ann = returning("ann")
    expect rate(ann, id, 5, []) fails e and e.message.contains("already reviewed")
    tab = ann.open_tab("/recipes/{id}")
    for target in ["Edit your review: Made it as written", "2 stars", "Save review"] {
      tab.click(target)
    }

    rate(ann, id, 4, [:doubled("cinnamon")])
    scenarios.power_loss()
    scenarios.start([])
    expect reviews_by(ann, id) == [entry(4, [:doubled("cinnamon")]), entry(2, comment: "Plain.")]
    expect listed(id).size == 4 and listed(id)[0] == "ann | 2027-03-01 | 2 |  | Plain."
  })
}
