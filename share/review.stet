// What a cook writes. A form shows the message that follows each `where`.
import ./changes { Change }
import ./ratings { Stars }
import ./recipe { Ingredient }

pub type Comment = Text where it.char_count() <= 2_000, "Keep your comment to 2,000 characters."

pub type FewChanges = List<Change> where it.size <= 80, "Tick no more than 80 changes."
pub type SomeChanges = FewChanges where it.size >= 1, "Tick what you changed."

// A cook has to say which it was, so that nobody enters the headline rating by skipping a question.
pub type Cooking = as_written | changed(SomeChanges)

pub data Entry { stars: Stars, cooking: Cooking, comment: Comment }

// Until the first review is in, the editor may change the ingredients while one is being written.
// So a review, and any draft of it, carries the list that its cook began from.
pub data NewReview { ingredients: List<Ingredient>, entry: Entry }

pub fn Cooking.changes(self) -> List<Change> {
  match self {
    :as_written => []
    :changed(made) => made
  }
}
