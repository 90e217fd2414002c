// The dialog in which the organizer adds a cost or edits one.
import editing { Draft }
import widgets/dialog
import ../../src/cost { Booking }
import ../../src/costs { ListedCost }
import ../../src/trips { Heading }
import ./layout { Field }

// This edits `listed`, or adds a cost if that's none.
pub view CostDialog(trip: Heading, listed: ListedCost?, on.close) {
  <dialog.Dialog aria-label={title_for(listed)} on.close={on.close()}>
    match listed {
      none => <AddingForm trip={trip} on.close={on.close()}/>
      some(row) => <EditingForm trip={trip} listed={row} on.close={on.close()}/>
    }
  </dialog.Dialog>
}

fn title_for(listed: ListedCost?) -> Str {
  if listed is none { "New cost" } else { "Edit cost" }
}

// These two differ in their draft, which a form has to declare in its own view. One draft of an
// optional could serve both, but would give a blank name a vaguer error.
view AddingForm(trip: Heading, on.close) {
  var draft = Draft<Booking>.blank()

  <form
    edits={edit @draft}
    key={trip.id}
    on.submit={
      await Server.costs.add(trip.id, form)
      on.close()
    }
  >
    <FormBody trip={trip} listed={none} booking={edit @draft} on.close={on.close()}/>
  </form>
}

view EditingForm(trip: Heading, listed: ListedCost, on.close) {
  var draft = Draft.of(listed.cost.booking)

  <form
    edits={edit @draft}
    key={listed.cost.id}
    on.submit={
      await Server.costs.change(trip.id, listed.cost.id, form)
      on.close()
    }
  >
    <FormBody trip={trip} listed={listed} booking={edit @draft} on.close={on.close()}/>
  </form>
}

view FormBody(trip: Heading, listed: ListedCost?, edit booking: Draft<Booking>, on.close) {
  live is_locked = listed?.is_locked == true

  <h2>{title_for(listed)}</h2>
  <Field label="What it's for" value={edit @booking.title} required/>
  <div class="pair">
    <Field
      label="Amount ({trip.currency.code})"
      inputmode="decimal"
      value={edit @booking.amount}
      required
    />
    <label>
      "That's the price for"
      <select value={edit @booking.pricing} disabled={@is_locked}>
        <option value="group">"The whole group"</option>
        <option value="per_person">"Each person"</option>
      </select>
    </label>
  </div>
  <Field
    label="Last day to cancel"
    type="date"
    value={edit @booking.last_day}
    disabled={@is_locked}
    required
  />
  if @is_locked {
    <p class="alert">
      "This is locked in. You can lower it, but you can't raise it again afterward."
    </p>
  } else if @booking.last_day.value() is some(day) and day < trip.today {
    <p class="alert warning">
      "That day has passed, so everyone who's going is held to this at once."
    </p>
  }
  <footer>
    <button type="button" on.click={on.close()}>"Cancel"</button>
    <button class="primary">
      if listed is none { "Add cost" } else { "Save" }
    </button>
  </footer>
}
