// A trip's overview.
import ../../src/costs
import ../../src/trips
import ./cost_list { CostList }
import ./trip_layout { TripLayout }

view Overview(id: Text) at "/trips/{id}" in TripLayout {
  live trip = await Server.trips.heading(id)
  live listed = await Server.costs.list(id)

  <CostList trip={@trip} listed={@listed}/>
}
