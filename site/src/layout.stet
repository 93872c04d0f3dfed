// What the screens share, whether or not anyone is signed in.
import fields
import icons { Icon }
import extra/data_table
import widgets/dialog
import widgets/toasts
import ./sign_in { SignInAgain }

// Goes around every screen.
pub view Layout(children: view()) {
  <title>"Equal Travel"</title>
  if Server.session_ended { <SignInAgain/> }

  // An invisible screen keeps its typing and its scroll position.
  <div class.signed-out={Server.session_ended}>children()</div>
  <dialog.ConfirmDialog/>
  <toasts.ToastList/>

  // The last title wins, and the screen's may be private.
  if Server.session_ended { <title>"Sign in again"</title> }
}

// Goes around the screens that a visitor can reach.
pub view VisitorLayout(children: view()) in Layout { <Lobby>children()</Lobby> }

pub view Lobby(children: view()) {
  <div class="lobby">
    <aside>
      <p class="wordmark"><Icon name={icons.bus_front}/>"Equal Travel"</p>
      <p class="motto">"Town or country, every match costs the same."</p>
      <p class="wide-only">
        "Secretaries record their teams' trips. The association shares out the fares, so that no club pays more per match for being far away."
      </p>
    </aside>
    <main class="flow">children()</main>
  </div>
}

// An input and its label. If what's typed is refused, Stet puts the reason after the label, inside
// the div.
pub view Field(label: Str, hint: Str = "", ...input) {
  <div>
    <label>{label} <input .../></label>
    if not hint.is_empty() { <small class="muted">{hint}</small> }
  </div>
}

// A date field's `min`. Without one, the field refuses a year below 1000 by itself, and only the
// server's refusal says which years are allowed.
pub const any_year = "0001-01-01"

// A dialog around a form.
pub view FormDialog(title: Str, on.close, children: view()) {
  <dialog.AlertDialog aria-label={title} class="form-dialog" on.close={on.close()}>
    <h2>{title}</h2>
    children()
  </dialog.AlertDialog>
}

pub view FormButtons(save: Str = "Save", on.cancel) {
  <footer>
    <button type="button" on.click={on.cancel()}>"Cancel"</button>
    <button class="primary">{save}</button>
  </footer>
}

// A table's buttons for paging, if it has more than one page.
pub view Pages<T: fields.Fields + Owned + Copy>(table: data_table.table<T>) {
  if table.page_count > 1 { <data_table.Footer table={table}/> }
}
