// Who is to pay whom.
import icons { Icon }
import ../../share/names { isolated }
import ../../src/settling { ListedRepayment, Summary }
import ../../src/trip { Currency }
import ./payment_form { NewPayment }
import ./words { money }

pub view SettleUp(trip_id: Str, currency: Currency, summary: Summary) {
  var is_recording = false
  var chosen: ListedRepayment? = none

  <section class="settle-up">
    <header>
      <h2>"Settling up"</h2>
      if summary.members.size > 1 {
        <button
          on.click={
            @chosen = none
            @is_recording = true
          }
        >
          <Icon name={icons.plus}/>"Record a payment"
        </button>
      }
    </header>
    if summary.plan is some(repayments) {
      if repayments.is_empty() { <p class="muted">"There's nothing to settle."</p> }
      <ul class="list">
        for repayment in repayments key "{repayment.sender.id} {repayment.receiver.id}" {
          <li>
            <div class="plan-line">
              <span>
                "{isolated(repayment.sender.name)} is to pay {isolated(repayment.receiver.name)} "
                <b>{money(repayment.amount, currency)}</b>
              </span>
            </div>
            if repayment.may_record {
              <button
                class="end"
                aria-label="Record a payment from {isolated(repayment.sender.name)} to {isolated(repayment.receiver.name)}"
                on.click={
                  @chosen = repayment
                  @is_recording = true
                }
              >
                "Record"
              </button>
            }
          </li>
        }
      </ul>
    } else {
      <p class="alert warning">
        "There's no plan yet. This trip has old totals, which count as paid, but nobody knows where that money went. The organizer has to clear them, and record the real payments."
      </p>
    }
    if @is_recording {
      <NewPayment
        trip_id={trip_id}
        currency={currency}
        members={summary.members}
        repayment={@chosen}
        on.close={@is_recording = false}
      />
    }
  </section>
}
