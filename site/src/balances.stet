// What each person has paid, and what's left. The organizer records the payments.
import editing { Draft }
import icons { Icon }
import extra/data_table
import widgets/dialog
import ../../src/shares { Payer }
import ../../src/trips { Heading }
import ./layout { Field }
import ./people { NameAndRole }
import ./words { money }

pub view Balances(trip: Heading, payers: List<Payer>) {
  var edited_id: Text? = none
  live table =
    data_table.table(payers, payer => payer.id, columns(trip.may_manage), is_paged: false)
  live paid = payers.sum(payer => payer.paid.units)
  live total = payers.sum(payer => payer.owes)

  <section>
    <hgroup>
      <h2>"Balances"</h2>
      <p>"{money(@paid, trip.currency)} paid in, toward {money(@total, trip.currency)}"</p>
    </hgroup>
    <data_table.Table table={@table} label="Balances">
      view cell(payer, field) {
        match field {
          "name" => <span class="two-lines"><NameAndRole trip={trip} payer={payer}/></span>
          "owes" => <span class="owes">{money(payer.owes, trip.currency)}</span>
          "paid" => <span class="paid">{money(payer.paid.units, trip.currency)}</span>
          "balance" => <Balance trip={trip} balance={payer.balance}/>
          else => {
            <button
              class="ghost icon"
              aria-label="Record what {payer.name} has paid"
              on.click={@edited_id = payer.id}
            >
              <Icon name={icons.pencil}/>
            </button>
          }
        }
      }
    </data_table.Table>
    if payers.first_where(payer => @edited_id == payer.id) is some(payer) {
      <PaymentEditor trip={trip} payer={payer} on.close={@edited_id = none}/>
    }
  </section>
}

fn columns(may_manage: Bool) -> List<data_table.Column> {
  var all: List<data_table.Column> = [
    data_table.column("name", "Person"),
    data_table.column("owes", "Share"),
    data_table.column("paid", "Paid"),
    data_table.column("balance", "Balance"),
  ]
  if may_manage { all.push(data_table.actions_column("Record a payment")) }
  all
}

view Balance(trip: Heading, balance: Int) {
  <b class="balance" class.success={balance <= 0}>
    if balance > 0 {
      "Owes {money(balance, trip.currency)}"
    } else if balance < 0 {
      "Gets {money(-balance, trip.currency)} back"
    } else {
      "Settled"
    }
  </b>
}

view PaymentEditor(trip: Heading, payer: Payer, on.close) {
  var draft = Draft.of(payer.paid)

  <dialog.Dialog aria-label="Record a payment" on.close={on.close()}>
    <form
      edits={edit @draft}
      key={payer.id}
      on.submit={
        await Server.shares.set_paid(trip.id, payer.id, form)
        on.close()
      }
    >
      <h2>"What has {payer.name} paid?"</h2>
      <p>
        "Their share is {money(payer.owes, trip.currency)}. Count any bookings that they paid for themselves, and take off what they've been paid back."
      </p>
      <Field
        label="Paid so far ({trip.currency.code})"
        inputmode="decimal"
        value={edit @draft}
        required
      />
      <footer>
        <button type="button" on.click={on.close()}>"Cancel"</button>
        <button class="primary">"Save"</button>
      </footer>
    </form>
  </dialog.Dialog>
}
