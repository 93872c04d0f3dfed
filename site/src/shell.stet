// The frame around the screens that need an account.
import avatar { Avatar }
import icons { Icon }
import router
import ../../src/account
import ../../src/seasons
import ./layout { Layout }
import ./setup { Section }

pub view Shell(children: view()) in Layout {
  live me = await Server.account.me()
  live all_seasons = await Server.seasons.list()
  live path = router.segments()

  // The links stay in the season that's on the screen, if there is one.
  live season_id = if @path is ["seasons", id, ..] { id.to_int() } else { @all_seasons.first()?.id }
  live section = @path.get(2) else ""
  live is_setup = @path is [name] and Section.from_name(name) is not none

  // Keeps every screen up to date with what other people do.
  task live { await Server.follow_changes() }

  <div class="shell side">
    <header class="dark">
      <a class="brand" href="/"><Icon name={icons.bus_front}/>"Equal Travel"</a>
      <nav>
        if @season_id is some(season_id) {
          <NavLink
            href="/seasons/{season_id}"
            icon={icons.scale}
            is_current={@path is [] | ["seasons", _]}
          >
            "Pool"
          </NavLink>
          if @me.club is some(club) {
            <NavLink
              href="/seasons/{season_id}/clubs/{club.id}"
              icon={icons.bus}
              is_current={@path.get(3) == club.id}
            >
              "My club"
            </NavLink>
          }
          <NavLink
            href="/seasons/{season_id}/matches"
            icon={icons.calendar_days}
            is_current={@section == "matches"}
          >
            "Matches"
          </NavLink>
          <NavLink
            href="/seasons/{season_id}/fares"
            icon={icons.route}
            is_current={@section == "fares"}
          >
            "Fares"
          </NavLink>
          <NavLink
            href="/seasons/{season_id}/payments"
            icon={icons.banknote}
            is_current={@section == "payments"}
          >
            "Payments"
          </NavLink>
        }
        if @me.is_treasurer {
          <NavLink href="/clubs" icon={icons.settings} is_current={@is_setup}>"Set-up"</NavLink>
        }
      </nav>
      <div class="row account">
        <a href="/account" aria-label="Your account">
          <Avatar name={@me.name}/>
          <span class="wide-only">{@me.name}</span>
        </a>
        <button class="ghost small" on.click={Server.sign_out("/")}>"Sign out"</button>
      </div>
    </header>
    <main class="flow">children()</main>
  </div>
}

view NavLink(href: Href, icon: icons.Drawing, is_current: Bool, children: view()) {
  <a href={href} aria-current={if is_current { "page" }}>
    <Icon name={icon}/>children()
  </a>
}
