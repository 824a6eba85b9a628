// The frame around the screens.
import avatar { Avatar }
import icons { Icon }
import locale
import messages
import router
import widgets/dialog
import widgets/toasts
import widgets/tooltips
import ../../src/account
import ./sign_in { SignInAgain }

table Say       | text: Literal? {
  app_name      | `Loved, Unknown or Worn Out`
  brand         | `The Panel`
  sign_in_again | `Sign in again`
  this_week     | `This week`
  my_answers    | `My answers`
  results       | `Results`
  playlist      | `Playlist`
  songs         | `Songs`
  panel         | `Panel`
  account       | `Your account`
  sign_out      | `Sign out`
}

Say is translated

// Goes around every screen.
pub view Layout(children: view()) {
  <title>{say(:app_name)}</title>
  if Server.session_ended { <SignInAgain/> }

  // An invisible screen keeps its typing and its scroll position.
  <div class.signed-out={Server.session_ended}>children()</div>
  <dialog.ConfirmDialog/>
  <toasts.ToastList/>
  <tooltips.Tooltips/>

  // The last title wins, and the screen's may be private.
  if Server.session_ended { <title>{say(:sign_in_again)}</title> }
}

// Goes around the screens that need an account.
pub view Shell(children: view()) in Layout {
  live me = await Server.account.me()

  task live { await Server.follow_changes() }

  <div class="shell">
    <header>
      <a class="brand" href="/"><Icon name={icons.radio_tower}/>{say(:brand)}</a>
      <nav>
        if @me.role is :listener {
          <Tab section=""><Icon name={icons.headphones}/>{say(:this_week)}</Tab>
          <Tab section="history"><Icon name={icons.history}/>{say(:my_answers)}</Tab>
        } else {
          <Tab section="planning"><Icon name={icons.calendar_days}/>{say(:this_week)}</Tab>
          <Tab section="results"><Icon name={icons.chart_bar_big}/>{say(:results)}</Tab>
          <Tab section="playlist"><Icon name={icons.list_music}/>{say(:playlist)}</Tab>
          <Tab section="songs"><Icon name={icons.disc_3}/>{say(:songs)}</Tab>
          <Tab section="people"><Icon name={icons.users}/>{say(:panel)}</Tab>
        }
      </nav>
      <div class="row">
        <a href="/account" aria-label={say(:account)} title={@me.name}><Avatar name={@me.name}/></a>
        <button class="ghost small" on.click={Server.sign_out("/")}>{say(:sign_out)}</button>
      </div>
    </header>
    <main class="flow">
      children()
      <footer><LanguageLink/></footer>
    </main>
  </div>
}

view Tab(section: Str, children: view()) {
  live is_current = (router.segments().first() else "") == section

  // An empty segment can't be put in an address, so the first screen's is written out.
  <a
    href={if section.is_empty() { "/" } else { "/{section}" }}
    aria-current={if @is_current { "page" }}
  >
    children()
  </a>
}

// Each language is named in its own words, for someone who can't read the other.
pub view LanguageLink() {
  if locale.language() == "fr" {
    <a class="language" href={router.with_current_query("?lang=en")} lang="en">
      <Icon name={icons.languages}/>"English"
    </a>
  } else {
    <a class="language" href={router.with_current_query("?lang=fr")} lang="fr">
      <Icon name={icons.languages}/>"Français"
    </a>
  }
}

// An input and its label. If what's typed is refused, Stet puts the reason after the label, inside
// the div.
pub view Field(label: Str, ...input) {<div><label>{label} <input .../></label></div>}
