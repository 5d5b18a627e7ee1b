// What editors and cooks do in a scene, by calls or through the page.
import calls { Edit, ExportCall, Seen }
import test_tabs { BrowserTab, css }
import server/scenarios { TestClient }
import ../../share/changes { Change }
import ../../share/ratings { Stars }
import ../../share/recipe { Content }
import ../../share/review { Entry, NewReview }
import ../editor
import ../recipes
import ../reviewing { Sheet }
import ./accounts { signed_in }
import ./examples { entry }

// Has the admin post a recipe, and returns its id.
pub fn posted(content: Content) -> Text { signed_in("admin").send(Server.editor.post(content)) }

// Saves an edit to the recipe as it is now.
pub fn revise(staff: TestClient, id: Str, make_edit: fn(edit Content)) {
  saved = staff.send(Server.editor.manuscript(id)).content
  var edited = copy saved
  make_edit(edit edited)
  _ = staff.send(Server.editor.update(id, Edit.of(saved, edited)))
}

// Reviews the recipe as it is now.
pub fn rate(cook: TestClient, id: Str, stars: Stars, made: List<Change>, comment: Text = "") {
  Sheet { ingredients, method, .. } = cook.send(Server.reviewing.sheet(id))
  written = NewReview { ingredients, method, entry: entry(stars, made, comment) }
  cook.send(Server.reviewing.add(id, written))
}

// Edits the cook's newest review, from a screen that shows it as `seen`. Returns what was saved.
pub fn edit_review(cook: TestClient, id: Str, seen: Entry, typed: Entry) -> Entry {
  cook.send(edit_call(id, newest_id(cook, id), seen, typed))
}

// Withdraws the cook's newest review.
pub fn withdraw_review(cook: TestClient, id: Str, seen: Entry) {
  cook.send(withdraw_call(id, newest_id(cook, id), seen))
}

// These two are for a test that chooses the review, or how the call is sent.
pub fn edit_call(id: Str, review_id: Str, seen: Entry, typed: Entry) -> ExportCall<Entry> {
  Server.reviewing.update(id, review_id, Edit.of(seen, typed))
}

pub fn withdraw_call(id: Str, review_id: Str, seen: Entry) -> ExportCall<()> {
  Server.reviewing.withdraw(id, review_id, Seen.of(seen))
}

// The newest comes first.
pub fn review_ids(cook: TestClient, id: Str) -> List<Text> {
  cook.send(Server.recipes.get(id)).my_reviews.map(it => it.id)
}

pub fn newest_id(cook: TestClient, id: Str) -> Text { review_ids(cook, id)[0] }

pub fn reviews_by(cook: TestClient, id: Str) -> List<Entry> {
  review_ids(cook, id).map(review_id => {
    cook.send(Server.reviewing.sheet(id, review_id: review_id)).mine else panic("it has no sheet")
  })
}

// The review of a cook who shouldn't have more than one.
pub fn review_by(cook: TestClient, id: Str) -> Entry? {
  held = reviews_by(cook, id)
  expect held.size <= 1
  held.first()
}

// ## Through the page

pub fn begin_review(cook: TestClient, id: Str, answer: Str) -> BrowserTab {
  begin_at(cook, "/recipes/{id}/review", answer)
}

// Edits the cook's newest review.
pub fn begin_edit(cook: TestClient, id: Str, answer: Str) -> BrowserTab {
  begin_at(cook, "/recipes/{id}/review/{newest_id(cook, id)}", answer)
}

fn begin_at(cook: TestClient, address: Str, answer: Str) -> BrowserTab {
  tab = cook.open_tab(address)
  tab.click("4 stars")
  tab.click(answer)
  tab
}

// The cells in one column of the table of changes, counting from 1.
pub fn column(tab: BrowserTab, number: Int) -> List<Text> {
  tab.texts(css("#comparison tbody tr > :nth-child({number})"))
}

// The change, the cooks and the rating in each row of the table.
pub fn table_rows(tab: BrowserTab) -> List<Text> {
  tab.texts(css("#comparison tbody tr > :nth-child(-n+3)")).chunks(3).map(row => row.join(" | "))
}
