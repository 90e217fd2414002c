// Everyone's share of every cost, and what they've paid toward it.
import icons { Icon }
import extra/data_table
import ../../src/settling
import ../../src/shares { CostShares, Payer }
import ../../src/suppliers
import ../../src/trips { Heading }
import ./balances { Balances }
import ./bill_list { BillList }
import ./trip_layout { TripLayout }
import ./words { money }

view WhoPays(id: Text) at "/trips/{id}/shares" in TripLayout {
  live trip = await Server.trips.heading(id)
  live payers = await Server.shares.payers(id)
  live costs = await Server.shares.by_cost(id)
  live bills = await Server.suppliers.list(id)
  live summary = await Server.settling.summary(id)

  <title>"Who pays for {@trip.plan.name}"</title>
  <Balances trip={@trip} payers={@payers}/>
  <BillList trip={@trip} bills={@bills} members={@summary.members}/>
  <section>
    <hgroup>
      <h2>"Cost by cost"</h2>
      <p>
        "A share " <span class="held">"in this color"</span> " is owed by someone who has left."
      </p>
    </hgroup>
    <ShareGrid trip={@trip} payers={@payers.filter(payer => payer.role != :former)} costs={@costs}/>
  </section>
}

// Each person has a column, whose field is their id.
view ShareGrid(trip: Heading, payers: [Payer], costs: List<CostShares>) {
  live columns = [data_table.column("title", "Cost", cell_class: "wrap")] + payers.map(payer_column)
  live table = data_table.table(costs, row => row.id, @columns, is_paged: false)

  <data_table.Table
    table={@table}
    label="Shares"
    empty="No costs yet"
    cards={false}
    class="pin-first share-grid"
  >
    view cell(row, field) {
      if field == "title" {
        <b>
          "{row.title} "
          if row.is_locked {
            <Icon name={icons.lock}/><span class="sr-only">"Locked in"</span>
          }
        </b>
      } else if row.shares.first_where(share => share.person == field) is some(share) {
        <span class="share" class.held={share.is_held}>{money(share.amount, trip.currency)}</span>
      } else {
        <span class="share muted">"–"</span>
      }
    }
  </data_table.Table>
}

fn payer_column(payer: Payer) -> data_table.Column {
  label: Text = if payer.role is :waiting { "{payer.name} (left)" } else { payer.name }
  data_table.column(payer.id, label, numeric: true, has_data: false)
}
