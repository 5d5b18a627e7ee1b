import calls { Edit, Seen }
import server/access_test { Customer }
import server/request_search
import server/scenarios { Reply, TestClient, anonymous, checkpoint }
import server/two_worlds
import ../share/changes { Change }
import ../share/recipe { Content, Course }
import ./catalog
import ./editor
import ./helpers/accounts { id_of, invited, joined, mailed_code, signed_in }
import ./helpers/examples { banana_bread, entry, lentil_soup, one_pixel }
import ./helpers/steps {
  edit_review, newest_id, posted, rate, review_by, review_ids, withdraw_review,
}
import ./kitchen
import ./main { play }
import ./people
import ./photos
import ./reset
import ./reviewing
import ./reviews

// This fails if a user can see or change what's another's, or use what's only for editors. It finds
// each export by itself, so list here any that's meant for everyone.
test "each route keeps users apart" with scenarios {
  set_time_limit(5m)
  access_test.run(play, set_up_users, [
    :shared("/_calls/account/join"),
    :shared("/_calls/reset/*"),
    :shared("/_calls/catalog/list"),
    :shared("/_calls/recipes/get"),
    :shared("GET /photos/:id"),
    :shared("/_calls/reviews/list"),
    :shared("/_calls/reviews/with_change"),
    :shared_input("POST /_calls/reviewing/sheet", "recipe_id"),
    :shared_input("POST /_calls/reviewing/add", "recipe_id"),
    :shared_input("POST /_calls/kitchen/set_saved", "recipe_id"),
  ])
}

// Anyone who is signed in may open the form for any recipe, so the test above has to let its
// `recipe_id` through. This tries that input with recipes that other cooks have reviewed. It
// compares whole replies, so it covers any field that's added to a form.
test "a review form has nothing of another cook's but the changes that they reported"
    with scenarios {
  play(() => {
    (first, second) = (posted(banana_bread()), posted(banana_bread()))
    (ann, bo, cy) = (joined("ann"), joined("bo"), joined("cy"))
    rate(ann, first, 5, [:doubled("sugar")], comment: "Cooked by Ann")
    rate(ann, first, 2, [], comment: "Plain")
    ann.send(Server.kitchen.set_saved(first, true))
    rate(cy, second, 1, [:doubled("sugar")])

    is_editing = each(false, true)
    forms = [copy first, copy second].map(id => {
      if is_editing { rate(bo, id, 3, []) }
      review_id = review_ids(bo, id).first()
      opening = Server.reviewing.sheet(id, review_id: review_id)
      sheet = bo.send(opening)
      expect sheet.earlier == [:doubled("sugar")] and sheet.mine == review_id.map(_ => entry(3))
      bo.post_call(opening).body.replace(id, "")
    })

    expect forms[0] == forms[1]
  })
}

test "a review's form opens only for its cook, and none opens for someone who has left"
    with scenarios {
  play(() => {
    (id, other_id, admin) = (posted(banana_bread()), posted(banana_bread()), signed_in("admin"))
    ((ann, ann_id), (other, _)) = (invited("ann"), invited("bo", each(:cook, :editor, :admin)))
    rate(ann, id, 5, [])
    review_id = newest_id(ann, id)
    for recipe_id in [copy id, other_id] {
      rate(other, recipe_id, 3, [])
      expect other.post_call(Server.reviewing.sheet(recipe_id, review_id: review_id)).status()
        == 404
    }

    signed_out = signed_in("ann")
    expect signed_out.post("/_calls/sign_out", "").status() == 204
    openings = [Server.reviewing.sheet(id), Server.reviewing.sheet(id, review_id: review_id)]
    for opening in openings {
      expect [anonymous(), copy signed_out, copy ann].map(it => it.post_call(opening).status())
        == [401, 401, 200]
    }

    admin.send(Server.people.set_disabled(ann_id, true))
    for opening in openings { expect ann.post_call(opening).status() == 401 }
  })
}

// This never gets an edit of a review saved, so src/random_edits.tests sends those.
test "no request breaks a rule or panics" (seed: request_search.Seed) with scenarios {
  set_time_limit(10m)
  request_search.run(play, seed, set_up_users)
}

// The first test lets a `:shared` route send anything. This one plays a scene twice, changing only
// a secret, and fails if any route then sends an outsider something different.
test "only editors can tell what a cook's email address is" with scenarios {
  set_time_limit(5m)
  two_worlds.run(play, worlds => {
    (admin, (bo, _)) = (signed_in("admin"), invited("bo"))
    id = posted(banana_bread())
    _ = worlds.secretly_either(
      owner: admin,
      outsiders: [bo, anonymous()],
      () => admin.post_call(Server.people.invite("Ann", "ann@example.com", :cook)),
      () => admin.post_call(Server.people.invite("Ann", "amy@example.com", :cook)),
    )
    look_around(bo, id)
  })
}

// The outsiders are handed the scene's passwords, so they could sign in as her. The test above
// covers a sign-in by someone who doesn't have one.
test "a review or a recipe doesn't give away its writer's email address" with scenarios {
  set_time_limit(5m)
  two_worlds.run(
    play,
    worlds => {
      (admin, (bo, _)) = (signed_in("admin"), invited("bo"))
      id = posted(banana_bread())
      _ = worlds.secretly_either(
        owner: admin,
        outsiders: [bo, anonymous()],
        () => write_as_ann(admin, "ann", id),
        () => write_as_ann(admin, "amy", id),
      )
      look_around(bo, id)
    },
    except: ["POST /_calls/account/sign_in"],
  )
}

// Ann becomes an editor with this mailbox, reviews the recipe, and posts a new version of it.
fn write_as_ann(admin: TestClient, mailbox: Str, id: Str) -> Reply {
  since = checkpoint()
  admin.send(Server.people.invite("Ann", "{mailbox}@example.com", :editor))
  anonymous().send(Server.reset.set_password(mailed_code(mailbox, since), "a-password"))
  ann = signed_in(mailbox)
  rate(ann, id, 5, [])
  rate(ann, id, 5, [:doubled("sugar")])
  ann.post_call(Server.editor.post_version(id, lentil_soup()))
}

test "nobody else can tell which recipes a cook has saved" with scenarios {
  set_time_limit(5m)
  two_worlds.run(play, worlds => {
    (id, ann, (bo, _)) = (posted(banana_bread()), joined("ann"), invited("bo", :admin))
    _ = worlds.secretly(
      owner: ann,
      outsiders: [bo, anonymous()],
      () => ann.post_call(Server.kitchen.set_saved(id, true)),
    )
    look_around(bo, id)
    invite_by_mistake(bo, "cy")
  })
}

// These are the calls whose arguments two_worlds can't make up.
fn look_around(outsider: TestClient, id: Str) {
  rate(outsider, id, 4, [])
  _ = edit_review(outsider, id, entry(4), entry(5))
  rate(outsider, id, 4, [:doubled("sugar")])
  for client in [copy outsider, anonymous()] {
    _ = client.send(Server.reviews.list(id, :as_written, 1))
    _ = client.send(Server.reviews.with_change(id, Change.doubled("sugar").id(), 1))
    _ = client.post_call(Server.photos.set(id, one_pixel()))
  }
}

fn invite_by_mistake(admin: TestClient, name: Str) {
  admin.send(Server.people.invite(name, "{name}@example.com", :cook))
  admin.send(Server.people.set_role(id_of(admin, name), :editor))
  admin.send(Server.people.withdraw(id_of(admin, name)))
}

fn review_by_mistake(cook: TestClient, id: Str) {
  rate(cook, id, 1, [])
  _ = edit_review(cook, id, entry(1), entry(2))
  withdraw_review(cook, id, entry(2))
}

// List what a lower role may use after `except`, so that a route that's added later is refused too.
const only_for_admins = """
  /_calls/people/* except /_calls/people/list /_calls/people/invite /_calls/people/withdraw
  /_calls/people/set_disabled
  """

// This is called for each of two users, on one server. If the test can't make an export work, it
// prints a line to add here, and a release waits for that.
fn set_up_users(name: Str) -> Customer {
  (user, signed_out, admin) = (joined(name), joined("old-{name}"), signed_in("admin"))
  expect signed_out.post("/_calls/sign_out", "").status() == 204
  ((clerk, _), (leaver, leaver_id)) =
    (invited("clerk-{name}", :editor), invited("left-{name}", :editor))
  use_everything(name, user, leaver, admin)
  Customer {
    people: [user],
    staff: [copy admin, copy clerk],  // They may see every user's data.
    staff_only: [
      "/_calls/people/*", "/_calls/editor/*", "/_calls/photos/*", "/_calls/moderation/*",
    ],
    refused: [
      (signed_out, "/_calls/account/profile"),
      (copy clerk, only_for_admins),
      (clerk, "/_calls/moderation/*"),
    ],
    leavers: [(leaver, admin.new_call(Server.people.set_disabled(leaver_id, true)))],
  }
}

// The tests above copy these calls, and vary them.
fn use_everything(name: Str, cook: TestClient, other_cook: TestClient, admin: TestClient) {
  for _ in 0..3 { _ = posted(banana_bread()) }
  cards = cook.send(Server.catalog.list()).items
  rate(cook, cards[0].id, 4, [:doubled("sugar")], comment: "Cooked by {name}")
  _ = review_by(cook, cards[0].id)
  _ = cook.send(Server.reviews.with_change(cards[0].id, Change.doubled("sugar").id(), 1))
  review_by_mistake(cook, cards[1].id)
  rate(cook, cards[1].id, 3, [])
  rate(other_cook, cards[0].id, 4, [])
  admin.send(Server.photos.set(cards[0].id, one_pixel()))
  _ = admin.send(Server.editor.post_version(cards[0].id, banana_bread()))

  invite_by_mistake(admin, "typo-{name}")
  admin.send(Server.people.invite("Pending", "pending-{name}@example.com", :cook))
  mistake = posted(banana_bread())
  var content = banana_bread()
  for course in Course.all {
    edited = Content { ..lentil_soup(), course }
    content = admin.send(Server.editor.update(mistake, Edit.of(content, edited)))
  }

  admin.send(Server.editor.delete(mistake, Seen.of(content)))
}
