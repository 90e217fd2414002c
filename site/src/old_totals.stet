// The totals that a trip kept before there were payments. The organizer clears them.
import widgets/dialog
import ../../share/names { isolated }
import ../../src/shares { Payer }
import ../../src/trips { Heading }
import ./words { money }

pub view OldTotals(trip: Heading, payers: [Payer]) {
  live holders = payers.filter(payer => payer.old_total != 0)

  fn clear(payer: Payer) {
    detail = "It will stop counting as paid, and can't be put back. Then record the real payments."
    if await dialog.confirm(
      "Clear {isolated(payer.name)}'s old total?",
      detail: detail,
      accept: "Yes, clear it",
      is_destructive: true,
    ) {
      await Server.shares.clear_total(trip.id, payer.id)
    }
  }

  if not @holders.is_empty() {
    <section class="old-totals">
      <h2>"Old totals"</h2>
      <ul class="list">
        for payer in @holders {
          <li>
            <div><b>{isolated(payer.name)}</b></div>
            <span class="number end">{money(payer.old_total, trip.currency)}</span>
            if trip.may_manage {
              <button
                aria-label="Clear {isolated(payer.name)}'s total"
                on.click={await clear(payer)}
              >
                "Clear"
              </button>
            }
          </li>
        }
      </ul>
    </section>
  }
}
