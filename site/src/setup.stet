// What the treasurer's Set-up screens share.
import icons { Icon }
import router
import widgets/dialog

pub table Section | label: Str {
  clubs           | "Clubs"
  venues          | "Venues"
  seasons         | "Seasons"
  people          | "People"
}

// The top of each screen, with the button that adds to its list.
pub view SetupHeader(add: Str, on.add) {
  live shown = router.segments().first() else ""

  <header>
    <h1>"Set-up"</h1>
    <button class="primary" on.click={on.add()}><Icon name={icons.plus}/>{add}</button>
  </header>
  <nav class="sections" aria-label="Set-up">
    for section in Section.all {
      <a href="/{section.name}" aria-current={if @shown == section.name { "page" }}>
        {section.label}
      </a>
    }
  </nav>
}

// One line of a list. It asks before it sends `on.remove`.
pub view SetupRow(name: Str, detail: Str = "", on.edit, on.remove, children: view()) {
  <li>
    <div>
      <strong>{name}</strong>
      if not detail.is_empty() { <small>{detail}</small> }
    </div>
    <button class="ghost" aria-label="Edit {name}" on.click={on.edit()}>"Edit"</button>
    <button
      class="ghost"
      aria-label="Remove {name}"
      on.click={
        if await dialog.confirm("Remove {name}?", accept: "Remove", is_destructive: true) {
          await on.remove()
        }
      }
    >
      "Remove"
    </button>
    children()
  </li>
}
