// Who may do what. Queries and mutations get their rows from these functions, and don't test the
// user themselves.
import calls
import server/backend { User }
import ./roles { Role }
import ./state { Recipe, State }

pub fn is_editor(user: User) -> Bool { user.role >= Role.editor.rank() }
pub fn is_admin(user: User) -> Bool { user.role >= Role.admin.rank() }

// Recipes are published, so even a visitor may read them. The newest comes first.
pub fn listed_recipes(db: State) -> List<(Text, Recipe)> { db.recipes.all().reversed().to_list() }

pub fn recipe(db: State, id: Str) -> Recipe {
  db.recipes.get(id) else fail calls.not_found("That recipe isn't here. It may have been deleted.")
}
