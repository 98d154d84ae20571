// The frames that go around the screens.
import avatar { Avatar }
import icons { Icon }
import messages
import router
import widgets/dialog
import widgets/toasts
import ../../src/account
import ./language { LanguageSwitch, drawable, raw }
import ./ornaments { Rosette }
import ./quoting_notices { LostTypingNotices }
import ./sign_in { SignInAgain }

// Goes around every screen.
pub view Layout(children: view()) {
  <title>{say(:app_name)}</title>
  if Server.session_ended { <SignInAgain/> }

  // An invisible screen keeps its typing and its scroll position.
  <div class.signed-out={Server.session_ended}>
    children()
    <LostTypingNotices/>
  </div>
  <dialog.ConfirmDialog/>
  <toasts.ToastList/>

  // The last title wins, and the screen's may be private.
  if Server.session_ended { <title>{say(:app_name)}</title> }
}

// Goes around the screens that need an account.
pub view Shell(children: view()) in Layout {
  live me = await Server.account.me()
  live section = router.segments().first() else "albums"

  task live { await Server.follow_changes() }

  <div class="shell">
    <header>
      <a class="brand" href="/"><Icon name={icons.book_open}/>{say(:brand)}</a>
      <nav>
        <a href="/" aria-current={if @section == "albums" { "page" }}>
          <Icon name={icons.library}/>{say(:albums)}
        </a>
        if @me.is_master {
          <a href="/people" aria-current={if @section == "people" { "page" }}>
            <Icon name={icons.users}/>{say(:people)}
          </a>
        }
      </nav>
      <div class="row">
        <LanguageSwitch/>
        <a class="account" href="/account" aria-label={say(:account)}>
          <Avatar name={raw(@me.name)}/>
          <span class="wide-only">{drawable(@me.name)}</span>
        </a>
        <button class="ghost icon" aria-label={say(:sign_out)} on.click={Server.sign_out("/")}>
          <Icon name={icons.log_out}/>
        </button>
      </div>
    </header>
    children()
  </div>
}

// Goes around what a visitor may see.
pub view Door(children: view()) {
  <div class="door">
    <aside>
      <Rosette class="rosette"/>
      <p class="name">{say(:app_name)}</p>
      <p>{say(:tagline)}</p>
    </aside>
    <main class="stack">
      children()
      <div class="row"><LanguageSwitch/></div>
    </main>
  </div>
}

table Say  | text: Literal? {
  app_name | `An Album in Both Directions`
  brand    | `Both Directions`
  tagline  | `One album, opened from the right in Persian and from the left in English.`
  albums   | `Albums`
  people   | `People`
  account  | `Your account`
  sign_out | `Sign out`
}

Say is translated
