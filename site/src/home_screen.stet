// The first screen is the latest season's pool, with what's waiting in every open season, or else
// what has to happen before there is one.
import ../../src/account
import ../../src/loose_ends
import ../../src/overview
import ./pool_screen { PoolView }
import ./shell { Shell }
import ./to_do { ToDoLists }

view HomeScreen() at "/" in Shell {
  live me = await Server.account.me()
  live latest = await Server.overview.of_latest()
  live to_dos = await Server.loose_ends.of_open_seasons()

  if @latest is some(page) {
    <PoolView page={page}>
      for to_do in @to_dos { <ToDoLists to_do={to_do} is_named={true}/> }
    </PoolView>
    return
  }

  <h1>"Welcome, {@me.name}"</h1>
  if @me.is_waiting {
    <p class="empty">
      "The treasurer hasn't given you a club yet. Tell them which club you're the secretary of."
    </p>
  } else if @me.is_treasurer {
    <FirstSteps/>
  } else {
    <p class="empty">"The treasurer hasn't started a season yet."</p>
  }
}

view FirstSteps() {
  <p>"There are four things to do before the clubs can claim."</p>
  <ol class="steps">
    <li>
      <a href="/clubs">"Add the clubs"</a>
      <small>"Each has a name, and the town where it plays."</small>
    </li>
    <li>
      <a href="/people">"Invite their secretaries"</a>
      <small>"Each is mailed a link, to choose a password."</small>
    </li>
    <li>
      <a href="/seasons">"Start a season"</a><small>"Each season has a pool of its own."</small>
    </li>
    <li>"Add its matches and fares"<small>"You'll be shown which journeys need a fare."</small></li>
  </ol>
}
