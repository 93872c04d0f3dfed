// The frame around the screens that need an account.
import avatar { Avatar }
import icons { Icon }
import router
import ../../src/account
import ./layout { Layout }
import ./setup { Section }

pub view Shell(children: view()) in Layout {
  live me = await Server.account.me()
  live section = router.segments().first() else ""

  // Keeps every screen up to date with what other people do.
  task live { await Server.follow_changes() }

  <div class="shell side">
    <header>
      <a class="brand" href="/"><Icon name={icons.bus_front}/>"Equal Travel"</a>
      <nav>
        if @me.is_treasurer {
          <NavLink
            href="/clubs"
            icon={icons.settings}
            is_current={Section.from_name(@section) is not none}
          >
            "Set-up"
          </NavLink>
        }
      </nav>
      <div class="row account">
        <a href="/account" aria-label="Your account">
          <Avatar name={@me.name}/>
          <span class="wide-only">{@me.name}</span>
        </a>
        <button class="ghost small" on.click={Server.sign_out("/")}>"Sign out"</button>
      </div>
    </header>
    <main class="flow">children()</main>
  </div>
}

view NavLink(href: Href, icon: icons.Drawing, is_current: Bool, children: view()) {
  <a href={href} aria-current={if is_current { "page" }}>
    <Icon name={icon}/>children()
  </a>
}
