// The dialogs in which the organizer adds a cost and edits one.
import editing { Draft }
import widgets/dialog
import ../../src/cost { Booking }
import ../../src/costs { ListedCost }
import ../../src/trips { Heading }
import ./layout { Field }

pub view NewCost(trip: Heading, on.close) {
  var draft = Draft<Booking>.blank()

  <dialog.Dialog aria-label="New cost" on.close={on.close()}>
    <form
      edits={edit @draft}
      key={trip.id}
      on.submit={
        await Server.costs.add(trip.id, form)
        on.close()
      }
    >
      <h2>"New cost"</h2>
      <BookingFields trip={trip} booking={edit @draft} is_locked={false}/>
      <footer>
        <button type="button" on.click={on.close()}>"Cancel"</button>
        <button class="primary">"Add cost"</button>
      </footer>
    </form>
  </dialog.Dialog>
}

pub view CostEditor(trip: Heading, listed: ListedCost, on.close) {
  var draft = Draft.of(listed.cost.booking)

  <dialog.Dialog aria-label="Edit cost" on.close={on.close()}>
    <form
      edits={edit @draft}
      key={listed.cost.id}
      on.submit={
        await Server.costs.change(trip.id, listed.cost.id, form)
        on.close()
      }
    >
      <h2>"Edit cost"</h2>
      <BookingFields trip={trip} booking={edit @draft} is_locked={listed.is_locked}/>
      <footer>
        <button type="button" on.click={on.close()}>"Cancel"</button>
        <button class="primary">"Save"</button>
      </footer>
    </form>
  </dialog.Dialog>
}

view BookingFields(trip: Heading, edit booking: Draft<Booking>, is_locked: Bool) {
  <Field label="What it's for" value={edit @booking.title} required/>
  <div class="pair">
    <Field
      label="Amount ({trip.currency.code})"
      inputmode="decimal"
      value={edit @booking.amount}
      required
    />
    <label>
      "That's the price for"
      <select value={edit @booking.pricing} disabled={is_locked}>
        <option value="group">"The whole group"</option>
        <option value="per_person">"Each person"</option>
      </select>
    </label>
  </div>
  <Field
    label="Last day to cancel"
    type="date"
    value={edit @booking.last_day}
    disabled={is_locked}
    required
  />
  if is_locked {
    <p class="alert">
      "This is locked in. You can lower it, but you can't raise it again afterward."
    </p>
  } else if @booking.last_day.value() is some(day) and day < trip.today {
    <p class="alert warning">
      "That day has passed, so everyone who's going is held to this at once."
    </p>
  }
}
