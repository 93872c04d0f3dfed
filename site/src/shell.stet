// The frame around the screens that need an account.
import avatar { Avatar }
import icons { Icon }
import router
import ../../src/account
import ./layout { Layout }

pub view Shell(children: view()) in Layout {
  live me = await Server.account.me()
  live section = router.segments().first() else ""

  // Keeps every screen up to date with what other people do.
  task live { await Server.follow_changes() }

  <div class="shell side">
    <header>
      <a class="brand" href="/"><Icon name={icons.bus_front}/>"Equal Travel"</a>
      <nav>
        if @me.is_treasurer {
          <NavLink href="/clubs" icon={icons.settings} is_current={@section is "clubs" | "people"}>
            "Set-up"
          </NavLink>
        }
      </nav>
      <div class="row account">
        <a href="/account" aria-label="Your account">
          <Avatar name={@me.name}/>
          <span class="wide-only">{@me.name}</span>
        </a>
        <button class="ghost small" on.click={Server.sign_out("/")}>"Sign out"</button>
      </div>
    </header>
    <main class="flow">children()</main>
  </div>
}

// The top of each screen in Set-up. `children` is its buttons.
pub view SetupHeader(children: view()) {
  live section = router.segments().first() else ""

  <header><h1>"Set-up"</h1>children()</header>
  <nav class="sections" aria-label="Set-up">
    <a href="/clubs" aria-current={if @section == "clubs" { "page" }}>
      "Clubs"
    </a>
    <a href="/people" aria-current={if @section == "people" { "page" }}>
      "People"
    </a>
  </nav>
}

view NavLink(href: Href, icon: icons.Drawing, is_current: Bool, children: view()) {
  <a href={href} aria-current={if is_current { "page" }}>
    <Icon name={icon}/>children()
  </a>
}
