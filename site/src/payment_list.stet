// A trip's payments, a page at a time.
import locale
import extra/data_table
import extra/data_table/pagination { Pagination }
import widgets/dialog
import ../../share/names { isolated }
import ../../src/payments { ListedPayment, PaymentPage }
import ../../src/trip { Currency }
import ./words { money, payment_label }

// The unconfirmed payments, any `children`, and then the confirmed ones. Only a screen can await a
// query, so it fetches the two pages.
pub view PaymentLists(
  trip_id: Str,
  currency: Currency,
  unconfirmed: PaymentPage,
  confirmed: PaymentPage,
  edit unconfirmed_page: Int,
  edit confirmed_page: Int,
  children: view(),
) {
  <PaymentList
    trip_id={trip_id}
    currency={currency}
    is_confirmed={false}
    found={unconfirmed}
    page={edit @unconfirmed_page}
  />
  children()
  <PaymentList
    trip_id={trip_id}
    currency={currency}
    is_confirmed={true}
    found={confirmed}
    page={edit @confirmed_page}
  />
}

view PaymentList(
  trip_id: Str,
  currency: Currency,
  is_confirmed: Bool,
  found: PaymentPage,
  edit page: Int,
) {
  live title = if is_confirmed { "Payments" } else { "Not confirmed yet" }
  live table = data_table.table(found.rows, row => row.id, columns(is_confirmed), is_paged: false)

  if not found.rows.is_empty() {
    <section class={if is_confirmed { "confirmed" } else { "unconfirmed" }}>
      <hgroup>
        <h2>{@title}</h2>
        <p>
          if is_confirmed {
            "These are final. To mend a mistake, record a payment the other way."
          } else {
            "These change no figure until they're confirmed."
          }
        </p>
      </hgroup>
      <data_table.Table table={@table} label={@title}>
        view cell(row, field) {
          match field {
            "people" => {
              <span class="two-lines">
                <b>"{isolated(row.transfer.sender)} to {isolated(row.transfer.receiver)}"</b>
                <small>{locale.date(row.day)}</small>
              </span>
            }
            "amount" => <b>{money(row.transfer.amount, currency)}</b>
            else => <PaymentButtons trip_id={trip_id} currency={currency} row={row}/>
          }
        }
      </data_table.Table>
      if found.page_count > 1 {
        <Pagination
          page={found.number}
          page_count={found.page_count}
          label={@title}
          on.change={@page = value}
        />
      }
    </section>
  }
}

fn columns(is_confirmed: Bool) -> List<data_table.Column> {
  var all: List<data_table.Column> = [
    data_table.column("people", "Payment", has_data: false),
    data_table.column("amount", "Amount", numeric: true, has_data: false),
  ]
  if not is_confirmed {
    all.push(data_table.actions_column("Confirm or cancel", width: 200))
  }

  all
}

view PaymentButtons(trip_id: Str, currency: Currency, row: ListedPayment) {
  // This can't be undone, and a double click could otherwise land on the row that moves up.
  fn confirm() {
    question = "Confirm {payment_label(row.transfer, currency)}?"
    if await dialog.confirm(question, detail: "It's then final.", accept: "Yes, it arrived") {
      await Server.payments.confirm(trip_id, row.id)
    }
  }

  <span class="cell-row">
    if row.may_confirm {
      <button
        aria-label="Confirm {payment_label(row.transfer, currency)}"
        on.click={await confirm()}
      >
        "Confirm"
      </button>
    }
    if row.may_cancel {
      <button
        class="ghost"
        aria-label="Cancel {payment_label(row.transfer, currency)}"
        on.click={await Server.payments.cancel(trip_id, row.id)}
      >
        "Cancel"
      </button>
    }
  </span>
}
