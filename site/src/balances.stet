// What each person has paid, and what's left.
import extra/data_table
import ../../src/shares { Payer }
import ../../src/trips { Heading }
import ./people { NameAndRole }
import ./words { money }

pub view Balances(trip: Heading, payers: List<Payer>) {
  live columns = [
    data_table.column("name", "Person"),
    data_table.column("owes", "Share"),
    data_table.column("paid", "Paid"),
    data_table.column("balance", "Balance"),
  ]
  live table = data_table.table(payers, payer => payer.id, @columns, is_paged: false)
  live paid = payers.sum(payer => payer.paid)
  live total = payers.sum(payer => payer.owes)

  <section>
    <hgroup>
      <h2>"Balances"</h2>
      <p>"{money(@paid, trip.currency)} paid in, toward {money(@total, trip.currency)}"</p>
    </hgroup>
    <data_table.Table table={@table} label="Balances">
      view cell(payer, field) {
        match field {
          "name" => <span class="two-lines"><NameAndRole trip={trip} payer={payer}/></span>
          "owes" => <span class="owes">{money(payer.owes, trip.currency)}</span>
          "paid" => <span class="paid">{money(payer.paid, trip.currency)}</span>
          else => {
            <span class="two-lines">
              <Balance trip={trip} balance={payer.balance}/>
              if payer.refunds > 0 {
                <small>"{money(payer.refunds, trip.currency)} to collect from suppliers"</small>
              }
            </span>
          }
        }
      }
    </data_table.Table>
  </section>
}

view Balance(trip: Heading, balance: Int) {
  <b class="balance" class.success={balance <= 0}>
    if balance > 0 {
      "Owes {money(balance, trip.currency)}"
    } else if balance < 0 {
      "Gets {money(-balance, trip.currency)} back"
    } else {
      "Settled"
    }
  </b>
}
