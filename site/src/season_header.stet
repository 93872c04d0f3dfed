// The top of each screen that's about one season.
import icons { Icon }
import router
import widgets/menus
import ../../src/seasons { Season }

// The season's name opens a menu, which leads to the same screen in another season. `children` is
// the screen's buttons.
pub view SeasonHeader(title: Str, season: Season, children: view()) {
  live all_seasons = Server.seasons.list()
  live path = router.segments()
  live rest_of_path = @path[min(2, @path.size)..].list()

  <title>"{title} · {season.name}"</title>
  <header>
    <div class="heading">
      <h1>{title}</h1>
      <menus.Menu class="ghost small season" popup_label="Seasons">
        view label() {
          {season.name}
          <Icon name={icons.chevron_down}/>
        }
        for other in @all_seasons else [] {
          <menus.MenuLink href={Href.append_segments("/seasons/{other.id}", @rest_of_path)}>
            {other.name}
          </menus.MenuLink>
        }
      </menus.Menu>
      if season.is_closed { <span class="badge">"Closed"</span> }
    </div>
    children()
  </header>
}
