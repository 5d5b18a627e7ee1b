// Sends random edits of reviews among other requests, and fails if one breaks a rule, panics or
// saves the wrong thing. The search in src/access.tests can't follow a review's id, so it never
// gets an edit saved. Unlike src/model.tests, this also sends what no page would.
import calls { Seen }
import server/scenarios { TestClient, anonymous }
import ../share/changes { Change, replacing }
import ../share/ratings { Group, Stars }
import ../share/review { Comment, Entry }
import ./editor
import ./helpers/accounts { invited, signed_in }
import ./helpers/examples { banana_bread, bread_review, entry }
import ./helpers/steps { edit_call, posted, rate, withdraw_call }
import ./main { play }
import ./moderation
import ./reviewing
import ./reviews { ShownReview }

// There are few of these, so that ways and ingredients often clash.
type Tick =
  | sweeter
  | no_sugar
  | typed_sweeter
  | oil
  | loud_oil
  | no_egg
  | same_butter
  | unseen
  | made_up(Change)

fn change_of(tick: Tick) -> Change {
  match tick {
    :sweeter => :doubled("sugar")
    :no_sugar => :left_out("Sugar")
    :typed_sweeter => :other("doubled the SUGAR")
    :oil => replacing("butter", "oil")
    :loud_oil => replacing("butter", " OIL ")
    :no_egg => :left_out("egg")
    :same_butter => replacing("butter", "Butter")
    :unseen => :other("\u{200b}")
    :made_up(change) => change
  }
}

type Ticks = List<Tick> where it.size <= 3

// Something else that happens just before an edit.
type Event = nothing | added(Ticks) | withdrawn | removed | retired(Bool) | day_passed | power_lost

// Each edit is first sent in one of these wrong ways, which has to be refused.
table Mistake  | status: Int {
  other_cook   | 404
  poster       | 403
  visitor      | 401
  other_recipe | 404
  outdated     | 400
}

// `pick` chooses one of the saved reviews.
data Step { pick: u8, event: Event, mistake: Mistake, stars: Stars, ticks: Ticks, comment: Comment }

// There are 16 reviews to begin with, so no run takes them all away too soon.
type Steps = List<Step> where 12 <= it.size <= 16

// Every review of these recipes, each with its recipe's id, in an order that no edit changes.
fn saved(ids: [Text]) -> List<(Text, ShownReview)> {
  all = ids.flat_map(id => Group.all.flat_map(group => {
    last = anonymous().send(Server.reviews.list(id, group, 1)).page.last
    List
      .filled_by(last, at => anonymous().send(Server.reviews.list(id, group, at + 1)))
      .flat_map(list => list.page.items.map(item => (copy id, item.shown)))
  }))

  all.sorted_by(row => row.1.id)
}

fn entry_in(shown: ShownReview) -> Entry {
  entry(shown.rating.stars, shown.rating.changes, shown.comment)
}

fn let_happen(event: Event, cook: TestClient, admin: TestClient, id: Str, shown: ShownReview) {
  match event {
    :nothing => {}
    :added(ticks) => {
      adding = Server.reviewing.add(id, bread_review(3, ticks.map(change_of)))
      expect cook.post_call(adding).status() is 200 | 400 | 403
    }
    :withdrawn => cook.send(withdraw_call(id, shown.id, entry_in(shown)))
    :removed => admin.send(Server.moderation.remove_review(id, Seen.of(shown)))
    :retired(is_retired) => admin.send(Server.editor.set_retired(id, is_retired))
    :day_passed => scenarios.move_clock(24h)
    :power_lost => {
      scenarios.power_loss()
      scenarios.start([])
    }
  }
}

fn send_edit(sender: TestClient, id: Str, review_id: Str, was: Entry, typed: Entry) -> Int {
  sender.post_call(edit_call(id, review_id, was, typed)).status()
}

test "no edit of a review breaks a rule, panics or touches another review" (steps: Steps)
    with scenarios {
  set_time_limit(5m)
  play(() => {
    (ids, admin) = ([posted(banana_bread()), posted(banana_bread())], signed_in("admin"))
    (ann, bo) = (invited("ann").0, invited("bo").0)
    ways: List<Ticks> = [[], [:sweeter], [:oil], [:oil, :sweeter]]
    for id in ids {
      for ticks in ways {
        for cook in [copy ann, copy bo] { rate(cook, id, 3, ticks.map(change_of)) }
      }
    }

    for step in steps {
      held = saved(ids)
      (id, shown) = held[step.pick % held.size]
      (cook, other_cook) = if shown.cook == "ann" { (ann, bo) } else { (bo, ann) }
      let_happen(step.event, cook, admin, id, shown)
      (before, was) = (saved(ids), entry_in(shown))
      var typed = entry(step.stars, step.ticks.map(change_of), step.comment)
      if step.event is :withdrawn | :removed {
        expect send_edit(cook, id, shown.id, was, typed) == 404 and saved(ids) == before
        continue
      }

      refusal = match step.mistake {
        :other_cook => send_edit(other_cook, id, shown.id, was, typed)
        :poster => send_edit(admin, id, shown.id, was, typed)
        :visitor => send_edit(anonymous(), id, shown.id, was, typed)
        :other_recipe => send_edit(cook, ids[Int(id == ids[0])], shown.id, was, typed)
        :outdated => send_edit(cook, id, shown.id, Entry { ..was, stars: was.stars % 5 + 1 }, typed)
      }

      expect refusal == step.mistake.status and saved(ids) == before

      // If its changes are refused, the cook keeps the old ones. So every step saves an edit.
      status = send_edit(cook, id, shown.id, was, typed)
      if status != 200 {
        expect status == 400 and saved(ids) == before
        typed.cooking = was.cooking
        expect send_edit(cook, id, shown.id, was, typed) == 200
      }

      after = saved(ids)
      expect after.filter(it => it.1.id != shown.id) == before.filter(it => it.1.id != shown.id)
      [(_, edited)] = after.filter(it => it.1.id == shown.id) else panic("it isn't listed once")
      expect edited == ShownReview { ..shown, rating: edited.rating, comment: typed.comment }
      expect edited.rating.stars == typed.stars
        and edited.rating.changes.size == typed.cooking.changes().size
    }
  })
}
