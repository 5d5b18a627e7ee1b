// What an editor can do from a recipe's screen.
import calls
import icons { Icon }
import router
import widgets/dialog
import widgets/menus
import ../../src/editor
import ../../src/recipes { RecipePage }

pub view EditorMenu(dish: RecipePage) {
  live decision = calls.deciding_on(dish.content)

  action delete() {
    skip if running

    if await dialog.confirm(
      "Delete “{dish.content.title}”?",
      accept: "Delete",
      is_destructive: true,
    ) {
      await Server.editor.delete(dish.id, @decision.seen)
      router.push("/")
    }
  }

  <menus.Menu>
    view label() { "Manage" <Icon name={icons.chevron_down}/> }
    <menus.MenuLink href="/recipes/{dish.id}/edit">"Edit recipe"</menus.MenuLink>
    <menus.MenuLink href="/recipes/{dish.id}/new-version">"Post a new version"</menus.MenuLink>
    if not dish.is_locked {
      <menus.MenuItem on.click={delete()}>"Delete recipe"</menus.MenuItem>
    }
  </menus.Menu>
}
