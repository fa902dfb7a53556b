// What every screen shares, whether or not anyone is signed in.
import icons { Icon }
import locale
import messages { translate }
import router
import widgets/dialog
import widgets/toasts
import ./sign_in { SignInAgain }

pub view Layout(children: view()) {
  <title>{translate("Our Tower")}</title>
  if Server.session_ended { <SignInAgain/> }

  // An invisible screen keeps its typing and its scroll position.
  <div class.signed-out={Server.session_ended}>children()</div>
  <dialog.ConfirmDialog/>
  <toasts.ToastList/>

  // The last title wins, and the screen's may be private.
  if Server.session_ended { <title>{translate("Sign in again")}</title> }
}

// Goes around a screen that has no navigation.
pub view Bare(children: view()) {
  <div class="corner"><LanguageLink/></div>
  <main class="flow bare">children()</main>
}

// An input and its label. If what's typed is refused, Stet puts the reason after the label, inside
// the div.
pub view Field(label: Str, hint: Str = "", ...input) {
  <div>
    <label>{label} <input .../></label>
    if not hint.is_empty() { <small class="muted">{hint}</small> }
  </div>
}

// A screen's title and the line under it. Its children are the screen's buttons.
pub view Heading(title: Str, subtitle: Str, children: view()) {
  <title>{title}</title>
  <header>
    <hgroup><h1>{title}</h1><p>{subtitle}</p></hgroup>
    children()
  </header>
}

pub view Empty(icon: icons.Drawing, title: Str, children: view()) {
  <div class="empty">
    <Icon name={icon}/>
    <h3>{title}</h3>
    children()
  </div>
}

// A dialog that holds one form.
pub view FormDialog(title: Str, on.close, children: view()) {
  <dialog.Dialog aria-label={title} class="form-dialog" on.close={on.close()}>
    <h2>{title}</h2>
    children()
  </dialog.Dialog>
}

pub view FormButtons(save: Str, on.cancel, children: view()) {
  <footer>
    <button class="primary">{save}</button>
    <button type="button" on.click={on.cancel()}>{translate("Cancel")}</button>
    children()
  </footer>
}

// Each language is named in itself, so that someone who can't read the page can find theirs.
pub view LanguageLink() {
  if locale.language() == "ar" {
    <a class="button ghost" href={in_language("en")} lang="en">"English"</a>
  } else {
    <a class="button ghost" href={in_language("ar")} lang="ar">"العربية"</a>
  }
}

// This keeps the address's fragment, which is where a mailed link has its code.
fn in_language(language: Str) -> Href {
  fragment = router.fragment()
  if fragment.is_empty() { "?lang={language}" } else { "?lang={language}#{fragment}" }
}
