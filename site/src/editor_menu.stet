// What an editor can do from a recipe's screen.
import calls
import icons { Icon }
import router
import widgets/dialog
import widgets/menus
import ../../src/editor
import ../../src/photos
import ../../src/recipes { RecipePage }

pub view EditorMenu(dish: RecipePage) {
  live decision = calls.deciding_on(dish.content)

  action delete() {
    skip if running

    if await dialog.confirm(
      "Delete “{dish.content.title}”?",
      accept: "Delete",
      is_destructive: true,
    ) {
      await Server.editor.delete(dish.id, @decision.seen)
      router.push("/")
    }
  }

  <menus.Menu>
    view label() { "Manage" <Icon name={icons.chevron_down}/> }
    <menus.MenuLink href="/recipes/{dish.id}/edit">"Edit recipe"</menus.MenuLink>
    <menus.MenuLink href="/recipes/{dish.id}/new-version">"Post a new version"</menus.MenuLink>
    if dish.photo_id is some(photo_id) {
      <menus.MenuItem on.click={Server.photos.remove(dish.id, photo_id)}>
        "Remove photo"
      </menus.MenuItem>
    }
    <menus.MenuItem on.click={Server.editor.set_retired(dish.id, not dish.is_retired)}>
      if dish.is_retired { "Bring back recipe" } else { "Retire recipe" }
    </menus.MenuItem>
    if not dish.is_locked {
      <menus.MenuItem on.click={delete()}>"Delete recipe"</menus.MenuItem>
    }
  </menus.Menu>
}
