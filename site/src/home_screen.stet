// The first screen.
import ../../src/account
import ./shell { Shell }

view HomeScreen() at "/" in Shell {
  live me = await Server.account.me()

  <h1>"Welcome, {@me.name}"</h1>
  if @me.is_waiting {
    <p class="empty">
      "The treasurer hasn't given you a club yet. Tell them that you've joined, and which club you're the secretary of."
    </p>
  }
}
