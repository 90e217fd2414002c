// The banner and the links that go above each of a trip's screens.
import router
import ../../src/trips
import ./layout { Shell }
import ./plan { WhereAndWhen }

pub view TripLayout(id: Text, children: view()) at "/trips/{id}" in Shell {
  live trip = await Server.trips.heading(id)
  live section = router.segments().get(2) else ""

  <title>{@trip.plan.name}</title>
  <main class="flow">
    <div class="banner">
      <div class="scenery">
        <h1>{@trip.plan.name}</h1>
        <WhereAndWhen plan={@trip.plan}/>
      </div>
      <nav aria-label="This trip">
        <a href="/trips/{id}" aria-current={if @section == "" { "page" }}>
          "Overview"
        </a>
        <a href="/trips/{id}/history" aria-current={if @section == "history" { "page" }}>
          "History"
        </a>
        if @trip.may_manage {
          <a href="/trips/{id}/settings" aria-current={if @section == "settings" { "page" }}>
            "Settings"
          </a>
        }
      </nav>
    </div>
    children()
  </main>
}
