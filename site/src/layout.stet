// The frames round the screens.
import avatar { Avatar }
import drafts
import icons { Icon }
import router
import widgets/dialog
import widgets/toasts
import ../../src/account
import ../../src/premixes
import ./sign_in { SignInAgain }

// Goes around every screen.
pub view Layout(children: view()) {
  <title>"Swatchbook"</title>
  if Server.session_ended { <SignInAgain/> }

  // An invisible screen keeps its typing and its scroll position.
  <div class.signed-out={Server.session_ended}>children()</div>
  <dialog.ConfirmDialog/>
  <toasts.ToastList/>

  // The last title wins, and the screen's may be private.
  if Server.session_ended { <title>"Sign in again"</title> }
}

// Goes around the screens that need no account.
pub view Narrow(children: view()) in Layout { <main class="flow narrow">children()</main> }

// Goes around the screens that need an account.
pub view Shell(children: view()) in Layout {
  live me = await Server.account.me()
  live waiting = await Server.premixes.count_waiting()

  task live { await Server.follow_changes() }

  <div class="shell">
    <header>
      <a class="brand" href="/" aria-label="Swatchbook">
        <Icon name={icons.swatch_book}/><span class="brand-name">"Swatchbook"</span>
      </a>
      <Sections is_colorist={@me.salon is not none} waiting={@waiting}/>
      <div class="row">
        <a class="account" href="/account" aria-label="Your account">
          <Avatar name={@me.name}/>
          <span class="account-name">{@me.name}</span>
        </a>
        <button class="ghost small" on.click={Server.sign_out("/")}>"Sign out"</button>
      </div>
    </header>
    <main class="flow">
      children()
      <drafts.UnsavedDrafts/>
    </main>
  </div>
}

view Sections(is_colorist: Bool, waiting: Int) {
  <nav>
    if is_colorist {
      <Section href="/" paths={["", "clients", "visits"]}>
        <Icon name={icons.book_open}/>"Book"
      </Section>
      <Section href="/blends" paths={["blends", "new-blend"]}>
        <Icon name={icons.blend}/>"Blends"
      </Section>
      <Section href="/shelf" paths={["shelf"]}><Icon name={icons.pipette}/>"Shelf"</Section>
      <Section href="/premixes" paths={["premixes"]}>
        <Icon name={icons.flask_conical}/>
        <span>
          "Premixes"
          if waiting > 0 {
            <span class="count" title="Waiting for your answer">"{waiting}"</span>
          }
        </span>
      </Section>
      <Section href="/my-color" paths={["my-color", "colorists"]}>
        <Icon name={icons.sparkles}/>"My color"
      </Section>
    } else {
      <Section href="/" paths={["", "visits"]}><Icon name={icons.sparkles}/>"My color"</Section>
      <Section href="/colorists" paths={["colorists"]}>
        <Icon name={icons.scissors}/>"Colorists"
      </Section>
    }
  </nav>
}

// A link that's marked while the address begins with one of `paths`.
view Section(href: Href, paths: [Text], children: view()) {
  live is_current = paths.has(router.segments().first() else "")

  <a href={href} aria-current={if @is_current { "page" }}>
    children()
  </a>
}

// An input and its label. If what's typed is refused, Stet puts the reason after the label, inside
// the div.
pub view Field(label: Str, ...input) {<div><label>{label} <input .../></label></div>}

// Ends a form that has a screen to itself. Cancel resets the form, or its draft would come back.
pub view FormFooter(save: Str, back: Href) {
  <footer>
    <button
      type="button"
      on.click={
        form.reset()
        router.push(back)
      }
    >
      "Cancel"
    </button>
    <button class="primary">{save}</button>
  </footer>
}
