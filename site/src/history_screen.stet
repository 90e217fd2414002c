// A trip's history, newest first.
import ../../share/names { isolated }
import ../../src/cost { Booking }
import ../../src/event { Deed, Guest }
import ../../src/history
import ../../src/trips { Heading }
import ./people { Initials }
import ./trip_layout { TripLayout }
import ./words { date_range, money, move_text, payment_label, short_date }

view History(id: Text, before: Text? = none) at "/trips/{id}/history" in TripLayout {
  live trip = await Server.trips.heading(id)
  live page = await Server.history.newest(id, before)

  <title>"History of {isolated(@trip.plan.name)}"</title>
  <ol class="list history">
    for listed in @page.lines {
      <li>
        <Initials name={listed.name}/>
        <div>
          <span class="deed"><b>{isolated(listed.name)}</b>" {describe(listed.deed, @trip)}"</span>
          if detail(listed.deed, @trip) is some(text) { <small>{text}</small> }
        </div>
        <span class="muted end">{short_date(listed.day, @trip.today)}</span>
      </li>
    }
  </ol>
  <nav class="row">
    if before is not none { <a href="/trips/{id}/history">"Newest"</a> }
    if @page.next is some(next) {
      <a class="end" href="/trips/{id}/history?before={next}">"Older"</a>
    }
  </nav>
}

fn describe(deed: Deed, trip: Heading) -> Text {
  match deed {
    :planned => "started the trip"
    :replanned(_) => "changed the plan"
    :moved(days, _, _) => "moved the trip {move_text(days)}"
    :handed_over(name) => "made {isolated(name)} the organizer"
    :replaced_link => "replaced the invitation link"
    :joined(none) => "joined"
    :joined(some(name)) => "joined, and released {isolated(name)}"
    :came_back => "came back"
    :left(0) => "left, owing nothing"
    :left(owing) => "left, owing {money(owing, trip.currency)}"
    :added_cost(booking) => "added {isolated(booking.title)}"
    :changed_cost(was, now) if was.title != now.title =>
      "changed {isolated(was.title)} to {isolated(now.title)}"
    :changed_cost(was, _) => "changed {isolated(was.title)}"
    :removed_cost(booking) => "removed {isolated(booking.title)}"
    :set_paid(name, total) =>
      "noted that {isolated(name)} has paid {money(total, trip.currency)} in all"
    :paid_supplier(name, title, was, now) if now < was =>
      "noted that {isolated(name)} got {money(was - now, trip.currency)} back for {isolated(title)}"
    :paid_supplier(name, title, was, now) =>
      "noted that {isolated(name)} paid {money(now - was, trip.currency)} toward {isolated(title)}"
    :recorded_payment(transfer, _) => "recorded {payment_label(transfer, trip.currency)}"
    :confirmed_payment(transfer) => "confirmed {payment_label(transfer, trip.currency)}"
    :canceled_payment(transfer) => "canceled {payment_label(transfer, trip.currency)}"
    :cleared_total(name, total) =>
      "cleared {isolated(name)}'s old total of {money(total, trip.currency)}"
    :approved(guest) => "approved a request from {guest_label(guest)}"
    :declined(guest) => "declined a request from {guest_label(guest)}"
  }
}

// A guest only gets a number by joining, so this keeps them from passing for a traveler.
fn guest_label(guest: Guest) -> Text {
  if guest.is_new { "a guest named {isolated(guest.name)}" } else { isolated(guest.name) }
}

fn detail(deed: Deed, trip: Heading) -> Text? {
  match deed {
    :replanned(plan) => {
      place: Text = if plan.destination.is_blank() { "" } else { ", {isolated(plan.destination)}" }
      "{isolated(plan.name)}{place}, {date_range(plan.starts, plan.ends)}"
    }
    :moved(_, starts, ends) => date_range(starts, ends)
    :added_cost(booking) | :removed_cost(booking) => terms(booking, trip)
    :changed_cost(was, now) => "Now {terms(now, trip)}. It was {terms(was, trip)}."
    :paid_supplier(_, _, was, now) if was > 0 =>
      "Now {money(now, trip.currency)} in all. It was {money(was, trip.currency)}."
    :recorded_payment(_, true) => "It counted at once."
    :recorded_payment(_, false) => "It had yet to be confirmed."
    else => none
  }
}

fn terms(booking: Booking, trip: Heading) -> Text {
  amount = money(booking.amount.units, trip.currency)
  unit = if booking.pricing is :per_person { " each" } else { "" }
  "{amount}{unit}, cancel by {short_date(booking.last_day, trip.today)}"
}
