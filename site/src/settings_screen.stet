// The organizer's controls.
import editing { Draft }
import router
import widgets/dialog
import widgets/toasts
import ../../share/names { isolated }
import ../../src/organizing
import ../../src/shares { Payer }
import ../../src/trips { Heading }
import ./invite { InviteLink }
import ./move_form { MoveForm }
import ./plan { PlanFields }
import ./trip_layout { TripLayout }

view Settings(id: Text) at "/trips/{id}/settings" in TripLayout {
  live trip = await Server.trips.heading(id)
  live payers = await Server.shares.payers(id)

  <title>"Settings for {isolated(@trip.plan.name)}"</title>
  if @trip.may_manage {
    <div class="columns">
      <div class="stack">
        <PlanEditor trip={@trip}/>
        <MoveForm trip={@trip}/>
      </div>
      <div class="stack">
        <LinkSettings id={id}/>
        if @payers.all(payer => payer.is_me or payer.role is :former) {
          <Deletion trip={@trip}/>
        } else {
          <Handover id={id} travelers={@payers.filter(payer => payer.role is :traveler)}/>
        }
      </div>
    </div>
  } else {
    <p class="empty">
      "Only the organizer, {isolated(@trip.organizer_name)}, can change this trip."
    </p>
  }
}

view PlanEditor(trip: Heading) {
  var draft = Draft.of(trip.plan)

  <form
    class="card"
    edits={edit @draft}
    key={trip.id}
    on.submit={
      await Server.organizing.change_plan(trip.id, form)
      toasts.show("Saved", kind: :success)
    }
  >
    <h2>"The plan"</h2>
    <PlanFields plan={edit @draft}/>
    <button class="primary">"Save"</button>
  </form>
}

view LinkSettings(id: Str) {
  fn replace_link() {
    if await dialog.confirm(
      "Replace the link?",
      detail: "The old one will stop working, and any requests for a place will be cleared.",
      accept: "Replace",
    ) {
      await Server.organizing.replace_link(id)
      toasts.show("The link has been replaced", kind: :success)
    }
  }

  <div class="card stack">
    <hgroup>
      <h2>"Inviting"</h2><p>"Replace the link if it has reached the wrong people."</p>
    </hgroup>
    <InviteLink trip_id={id}/>
    <button on.click={await replace_link()}>"Replace the link"</button>
  </div>
}

view Handover(id: Str, travelers: [Payer]) {
  fn hand_over(person: Text) {
    if await dialog.confirm(
      "Hand over this trip?",
      detail: "Only they will be able to hand it back.",
      accept: "Yes, hand it over",
    ) {
      await Server.organizing.hand_over(id, person)
      router.push("/trips/{id}")
    }
  }

  <form class="card" on.submit={await hand_over(form)}>
    <hgroup>
      <h2>"Organizer"</h2><p>"Before you can leave, someone who's going has to take over."</p>
    </hgroup>
    if not travelers.is_empty() {
      <label>
        "New organizer"
        <select name="person" required>
          <option value="">"Choose someone"</option>
          for traveler in travelers {
            <option value={traveler.id}>{isolated(traveler.name)}</option>
          }
        </select>
      </label>
      <button>"Hand over"</button>
    }
  </form>
}

view Deletion(trip: Heading) {
  fn delete() {
    if await dialog.confirm(
      "Delete {isolated(trip.plan.name)} for good?",
      accept: "Delete",
      is_destructive: true,
    ) {
      await Server.organizing.delete(trip.id)
      router.push("/")
    }
  }

  <div class="card stack">
    <hgroup>
      <h2>"Calling it off"</h2>
      <p>"You can delete a trip once everyone else has left it and settled up."</p>
    </hgroup>
    <button class="danger" on.click={await delete()}>"Delete this trip"</button>
  </div>
}
