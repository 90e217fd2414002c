// Who has paid each cost's supplier, and what it's still due. The organizer records the figures.
import editing { Draft }
import icons { Icon }
import extra/data_table
import widgets/dialog
import ../../share/names { isolated }
import ../../src/settling { Member }
import ../../src/suppliers { ListedBill }
import ../../src/trip { Paid }
import ../../src/trips { Heading }
import ./layout { Field }
import ./words { money }

pub view BillList(trip: Heading, bills: List<ListedBill>, members: [Member]) {
  var edited_id: Text? = none
  live table = data_table.table(bills, bill => bill.id, columns(trip.may_manage), is_paged: false)

  <section>
    <hgroup>
      <h2>"Suppliers"</h2>
      <p>"Suppliers are due {money(bills.sum(bill => bill.due), trip.currency)}"</p>
    </hgroup>
    <data_table.Table table={@table} label="Suppliers" empty="No costs yet">
      view cell(bill, field) {
        match field {
          "title" => <b>{isolated(bill.title)}</b>
          "outlays" => <Outlays trip={trip} bill={bill}/>
          "total" => "{money(bill.total, trip.currency)}"
          "due" => <b class="due">{money(bill.due, trip.currency)}</b>
          else => {
            <button
              class="ghost icon"
              aria-label="Record who paid for {isolated(bill.title)}"
              on.click={@edited_id = bill.id}
            >
              <Icon name={icons.pencil}/>
            </button>
          }
        }
      }
    </data_table.Table>
    if bills.first_where(bill => @edited_id == bill.id) is some(bill) {
      <BillEditor trip={trip} bill={bill} members={members} on.close={@edited_id = none}/>
    }
  </section>
}

fn columns(may_manage: Bool) -> List<data_table.Column> {
  var all: List<data_table.Column> = [
    data_table.column("title", "Cost", cell_class: "wrap"),
    data_table.column("outlays", "Paid by", cell_class: "wrap", has_data: false),
    data_table.column("total", "Total"),
    data_table.column("due", "Still due"),
  ]
  if may_manage { all.push(data_table.actions_column("Record who paid")) }
  all
}

view Outlays(trip: Heading, bill: ListedBill) {
  <span class="two-lines">
    for outlay in bill.outlays {
      <span class="outlay">
        "{isolated(outlay.name)} {money(outlay.paid.units, trip.currency)}"
        if outlay.refund > 0 {
          ", with a refund of {money(outlay.refund, trip.currency)} to collect"
        }
      </span>
    }
    if bill.outlays.is_empty() { <span class="muted">"Nobody yet"</span> }
  </span>
}

view BillEditor(trip: Heading, bill: ListedBill, members: [Member], on.close) {
  var person: Text = members.first_where(member => member.is_me)?.id else ""
  live paid: Paid = bill.outlays.first_where(outlay => outlay.person == @person)?.paid else 0

  <dialog.Dialog aria-label="Record who paid" on.close={on.close()}>
    <div class="stack">
      <h2>"Who paid for {isolated(bill.title)}?"</h2>
      <p>
        "Its supplier is still due {money(bill.due, trip.currency)}. To record a refund, lower the figure of whoever got it."
      </p>
      <label>
        "Person"
        <select value={edit @person}>
          for member in members {
            <option value={member.id}>{isolated(member.name)}</option>
          }
        </select>
      </label>
      <FigureForm
        key={@person}
        trip={trip}
        cost_id={bill.id}
        person={@person}
        paid={@paid}
        on.close={on.close()}
      />
    </div>
  </dialog.Dialog>
}

view FigureForm(trip: Heading, cost_id: Str, person: Str, paid: Paid, on.close) {
  var draft = Draft.of(paid)

  <form
    edits={edit @draft}
    key="{cost_id} {person}"
    on.submit={
      await Server.suppliers.set_paid(trip.id, cost_id, person, form)
      on.close()
    }
  >
    <Field
      label="Paid so far ({trip.currency.code})"
      inputmode="decimal"
      value={edit @draft}
      required
    />
    <footer>
      <button type="button" on.click={on.close()}>"Cancel"</button>
      <button class="primary">"Save"</button>
    </footer>
  </form>
}
