// The first screen.
import ../../src/account
import ./layout { Shell }

view HomeScreen() at "/" in Shell {
  live me = await Server.account.me()

  <main class="flow"><h1>"Karibu, {@me.name}"</h1></main>
}
