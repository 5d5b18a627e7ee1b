// What the screens share.
import avatar { Avatar }
import drafts
import icons { Icon }
import router
import widgets/dialog
import widgets/menus
import widgets/toasts
import ../../src/account { Profile }
import ./sign_in { SignInAgain, SignInForm }

// Goes around every screen.
pub view Layout(children: view()) {
  live me = await Server.account.me()

  // Ratings follow the reviews as they come in.
  task live { await Server.follow_changes() }

  <title>"Made It as Written"</title>
  if Server.session_ended { <SignInAgain/> }

  // An invisible screen keeps its typing and its scroll position.
  <div class="shell" class.signed-out={Server.session_ended}>
    <header>
      <a class="brand" href="/"><Icon name={icons.chef_hat}/>"Made It as Written"</a>
      <Navigation me={@me}/>
      <div class="row">
        if @me is some(profile) { <AccountMenu profile={profile}/> } else { <SignInButton/> }
      </div>
    </header>
    children()
  </div>
  <drafts.UnsavedDrafts/>
  <dialog.ConfirmDialog/>
  <toasts.ToastList/>

  // The last title wins, and the screen's may be private.
  if Server.session_ended { <title>"Sign in again"</title> }
}

pub view WidePage(children: view()) in Layout { <main class="flow">children()</main> }

pub view NarrowPage(children: view()) in Layout { <main class="flow narrow">children()</main> }

view Navigation(me: Profile?) {
  <nav aria-label="Main">
    <a href="/" aria-current={if router.segments().is_empty() { "page" }}>
      <Icon name={icons.book_open}/>"Recipes"
    </a>
    <a href="/kitchen" aria-current={if router.segments() is ["kitchen"] { "page" }}>
      <Icon name={icons.bookmark}/>"My kitchen"
    </a>
    if me?.is_editor == true {
      <a href="/new" aria-current={if router.segments() is ["new"] { "page" }}>
        <Icon name={icons.plus}/>"Post a recipe"
      </a>
    }
  </nav>
}

view AccountMenu(profile: Profile) {
  <menus.Menu aria-label="Account menu" class="ghost">
    view label() {
      <Avatar name={profile.name}/>
      <span class="wide-only">{profile.name}</span>
    }
    <menus.MenuLink href="/account">"Your account"</menus.MenuLink>
    if profile.is_editor {
      <menus.MenuLink href="/people">"People"</menus.MenuLink>
      <menus.MenuLink href="/retired">"Retired recipes"</menus.MenuLink>
    }
    <menus.MenuItem on.click={Server.sign_out("/")}>"Sign out"</menus.MenuItem>
  </menus.Menu>
}

// This is a dialog so that signing in leaves the person at the recipe that they were reading.
view SignInButton() {
  var is_open = false

  <button on.click={@is_open = true}>"Sign in or join"</button>
  if @is_open {
    <dialog.Dialog aria-label="Welcome" class="sign-in-dialog" on.close={@is_open = false}>
      <SignInForm/>
    </dialog.Dialog>
  }
}

// An input and its label. If what's typed is refused, Stet puts the reason after the label, inside
// the div.
pub view Field(label: Str, ...input) {<div><label>{label} <input .../></label></div>}

// Throws away the draft of the form that it's in, and goes back to the recipe.
pub view CancelButton(recipe_id: Text) {
  <button
    type="button"
    on.click={
      form.reset()
      router.push("/recipes/{recipe_id}")
    }
  >
    "Cancel"
  </button>
}
