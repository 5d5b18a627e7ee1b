// One recipe, as anyone may read it.
import ../share/recipe { Content }
import ./access
import ./account
import ./state { State }

pub data RecipePage { id: Text, content: Content, editor: Text, posted_at: Moment }

export query get(db: State, id: Text) -> RecipePage by anyone {
  saved = access.recipe(db, id)
  RecipePage {
    id,
    content: saved.content,
    editor: account.name_of(db, saved.editor_id),
    posted_at: saved.posted_at,
  }
}
