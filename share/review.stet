// What a cook writes. A form shows the message that follows each `where`.
import ./changes { Change }
import ./ratings { Stars }
import ./recipe { Ingredient }

pub type Comment = Text where it.char_count() <= 2_000, "Keep your comment to 2,000 characters."

pub type FewChanges = List<Change> where it.size <= 80, "Tick no more than 80 changes."
pub type SomeChanges = FewChanges where it.size >= 1, "Tick what you changed."

// A cook has to say which it was, so that nobody enters the headline rating by skipping a question.
pub type Cooking = as_written | changed(SomeChanges)

pub data Entry { stars: Stars, cooking: Cooking, comment: Comment }

// While a review is being written, the editor may change the method, and the ingredients too if
// it's the first. So a review, and any draft of it, carries those that its cook began from.
pub data NewReview { ingredients: List<Ingredient>, method: Text, entry: Entry }

// What a cook has to be told before their review is posted.
pub table warning(has_new_ingredients: Bool, has_new_method: Bool) -> Text? {
  true  | true  => "The editor has changed the ingredients and the method. Check them against what you cooked."
  true  | false => "The editor has changed the ingredients. Check them against what you cooked."
  false | true  => "The editor has changed the method. Check it against what you cooked."
  false | false => none
}

pub fn Cooking.changes(self) -> List<Change> {
  match self {
    :as_written => []
    :changed(made) => made
  }
}
