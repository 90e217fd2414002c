// The banner and the links that go above each of a trip's screens.
import router
import ../../share/names { isolated }
import ../../src/trips
import ./layout { Shell }
import ./plan { Banner }

pub view TripLayout(id: Text, children: view()) at "/trips/{id}" in Shell {
  live trip = await Server.trips.heading(id)

  <title>{isolated(@trip.plan.name)}</title>
  <main class="flow">
    <Banner plan={@trip.plan}>
      <nav aria-label="This trip">
        <TripLink href="/trips/{id}" section="">"Overview"</TripLink>
        <TripLink href="/trips/{id}/shares" section="shares">"Who pays"</TripLink>
        <TripLink href="/trips/{id}/history" section="history">"History"</TripLink>
        if @trip.may_manage {
          <TripLink href="/trips/{id}/settings" section="settings">"Settings"</TripLink>
        }
      </nav>
    </Banner>
    children()
  </main>
}

view TripLink(section: Str, children: view(), ...a) {
  live is_current = section == (router.segments().get(2) else "")

  <a aria-current={if @is_current { "page" }} ...>
    children()
  </a>
}
