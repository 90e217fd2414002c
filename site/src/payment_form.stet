// The dialog in which someone records a payment from one person to another.
import widgets/dialog
import ../../share/names { isolated }
import ../../src/cost { Money }
import ../../src/payments
import ../../src/settling { ListedRepayment, Member }
import ../../src/trip { Currency }
import ./layout { Field }

// If there's a `repayment`, it fills the form in.
pub view NewPayment(
  trip_id: Str,
  currency: Currency,
  members: [Member],
  repayment: ListedRepayment?,
  on.close,
) {
  live me = members.first_where(member => member.is_me)?.id else ""
  live sender: Text = repayment?.sender.id else @me
  live receiver: Text = repayment?.receiver.id else ""

  <dialog.Dialog aria-label="New payment" on.close={on.close()}>
    <form
      key="{trip_id} {@sender} {@receiver}"
      on.submit={
        // allow(unchecked-edit): this adds a payment, and the repayment only suggests its figures.
        await Server.payments.record(trip_id, form)
        on.close()
      }
    >
      <h2>"New payment"</h2>
      <p>
        "It counts once its receiver confirms it, or an organizer who didn't send it. If that's you, it counts at once and is final."
      </p>
      <div class="pair">
        <label>
          "From"
          <select name="sender" value={@sender} required><Choices members={members}/></select>
        </label>
        <label>
          "To"
          <select name="receiver" value={@receiver} required><Choices members={members}/></select>
        </label>
      </div>
      <Field
        label="Amount ({currency.code})"
        name="amount"
        inputmode="decimal"
        value={if repayment is some(it) { "{Money.units(it.amount)}" } else { "" }}
        required
      />
      <footer>
        <button type="button" on.click={on.close()}>"Cancel"</button>
        <button class="primary">"Record payment"</button>
      </footer>
    </form>
  </dialog.Dialog>
}

view Choices(members: [Member]) {
  <option value="">"Choose someone"</option>
  for member in members {
    <option value={member.id}>{isolated(member.name)}</option>
  }
}
