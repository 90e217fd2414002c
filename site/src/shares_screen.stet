// Who is to pay whom, what's been paid, and everyone's share of every cost.
import icons { Icon }
import extra/data_table
import ../../share/names { isolated }
import ../../src/payments
import ../../src/settling
import ../../src/shares { CostShares, Payer }
import ../../src/suppliers
import ../../src/trips { Heading }
import ./balances { Balances }
import ./bill_list { BillList }
import ./old_totals { OldTotals }
import ./payment_list { PaymentLists }
import ./people { Mark }
import ./settle_up { SettleUp }
import ./trip_layout { TripLayout }
import ./words { money }

view WhoPays(
  id: Text,
  edit unconfirmed_page: Int = 1,
  edit page: Int = 1,
) at "/trips/{id}/shares" in TripLayout {
  live trip = await Server.trips.heading(id)
  live payers = await Server.shares.payers(id)
  live costs = await Server.shares.by_cost(id)
  live bills = await Server.suppliers.list(id)
  live summary = await Server.settling.summary(id)
  live unconfirmed = await Server.payments.list(id, false, @unconfirmed_page)
  live confirmed = await Server.payments.list(id, true, @page)

  <title>"Who pays for {isolated(@trip.plan.name)}"</title>
  <SettleUp trip_id={id} currency={@trip.currency} summary={@summary}/>
  <OldTotals trip={@trip} payers={@payers}/>
  <PaymentLists
    trip_id={id}
    currency={@trip.currency}
    unconfirmed={@unconfirmed}
    confirmed={@confirmed}
    unconfirmed_page={edit @unconfirmed_page}
    confirmed_page={edit @page}
  >
    <Balances trip={@trip} payers={@payers}/>
    <BillList trip={@trip} bills={@bills} members={@summary.members}/>
  </PaymentLists>
  <section>
    <hgroup>
      <h2>"Cost by cost"</h2>
      <p>
        "A share " <span class="held">"in this color"</span> " is owed by someone who has left."
      </p>
    </hgroup>
    <ShareGrid trip={@trip} payers={@payers.filter(payer => payer.role != :former)} costs={@costs}/>
  </section>
}

// Each person has a column, whose field is their id.
view ShareGrid(trip: Heading, payers: [Payer], costs: List<CostShares>) {
  live columns = [data_table.column("title", "Cost", cell_class: "wrap")] + payers.map(payer_column)
  live table = data_table.table(costs, row => row.id, @columns, is_paged: false)

  <data_table.Table
    table={@table}
    label="Shares"
    empty="No costs yet"
    cards={false}
    class="pin-first share-grid"
  >
    view header(index, column) {
      if payers.first_where(payer => payer.id == column.field) is some(payer) {
        <th scope="col" class="numeric">
          <div class="payer">
            {column.label}
            if payer.role is :waiting { " " <Mark icon={icons.door_open} label="Left"/> }
          </div>
        </th>
      } else {
        <data_table.Header table={@table} index={index} column={column}/>
      }
    }

    view cell(row, field) {
      if field == "title" {
        <b>
          "{isolated(row.title)} "
          if row.is_locked {
            <Icon name={icons.lock}/><span class="sr-only">"Locked in"</span>
          }
        </b>
      } else if row.shares.first_where(share => share.person == field) is some(share) {
        <span class="share" class.held={share.is_held}>{money(share.amount, trip.currency)}</span>
      } else {
        <span class="share muted">"–"</span>
      }
    }
  </data_table.Table>
}

fn payer_column(payer: Payer) -> data_table.Column {
  data_table.column(payer.id, isolated(payer.name), numeric: true, has_data: false)
}
