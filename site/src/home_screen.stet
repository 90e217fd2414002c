// The first screen lists the user's trips.
import ../../src/trips
import ./layout { Layout }

view Home() at "/" in Layout {
  live cards = await Server.trips.mine()

  <header>
    <h1>"Your trips"</h1>
    <button on.click={Server.sign_out("/")}>"Sign out"</button>
  </header>
  <ul class="list">
    for card in @cards { <li>{card.plan.name}</li> }
  </ul>
}
