// A trip's overview.
import ../../src/costs
import ../../src/leaving
import ../../src/requests
import ../../src/settling
import ../../src/shares
import ../../src/trips
import ./cost_list { CostList }
import ./people { People }
import ./position { PositionCard }
import ./request_list { RequestList }
import ./standing { StandingCard }
import ./trip_layout { TripLayout }

view Overview(id: Text) at "/trips/{id}" in TripLayout {
  live trip = await Server.trips.heading(id)
  live standing = await Server.leaving.standing(id)
  live listed = await Server.costs.list(id)
  live payers = await Server.shares.payers(id)
  live asked = await Server.requests.list(id)
  live summary = await Server.settling.summary(id)

  <StandingCard trip={@trip} standing={@standing}/>
  <PositionCard trip={@trip} summary={@summary}/>
  if not @asked.is_empty() { <RequestList trip_id={id} listed={@asked}/> }
  <CostList trip={@trip} listed={@listed}/>
  <People trip={@trip} payers={@payers}/>
}
