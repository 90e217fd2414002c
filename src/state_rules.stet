// The rules in `State.rules`, under their numbers in NOTES.md. Each is one call to a check. A check
// that goes through the tables is here, and one that only compares a trip or a payment with what it
// was is in trip_rules.stet.
//
// These rules, or parts of them, are kept in other places:
// - 4 by `leaving.leave`, `joining.join` and site/src/confirming.stet.
// - 6 by `trip.every_cost_is_covered`.
// - 8, that nobody holds two places, by `Sheet`, and 9, that the organizer is going, by `Trip`.
// - 12 by `Roster`.
// - 13, that a request changes nothing that's owed, by `requests.ask` and `requests.answer`.
// - 14 by `access.requests` and `privacy.reply_to`.
// - 15 by `Books.repayments` and `books.paying_changes_no_other_repayment`.
// - 17 by `suppliers.set_paid` and the mutations in payments.stet.
// - 21 and 22 by `moving.move`.
// - 23 by `privacy.try_recording`.
// - 24 by `names.isolated`.
part of state

// ## Names

fn sets_only_own_name(before: State, after: State, tx: saved_state.Tx) -> Bool {
  after.names.all_changes(before.names, (member_id, _, _) => member_id == tx.user_id)
}

fn keeps_names(before: State, after: State) -> Bool {
  after.names.all_old_rows(before.names, _ => false)
}

// ## A trip and its costs

fn trip_and_cost_rules(before: State, after: State, edit tx: saved_state.Tx) {
  // Rule 8
  starts_alone = tx.keeps_rule(
    "a new trip has nobody on it but whoever planned it",
    starts_trips_fairly(before, after, tx),
  )
  proved require starts_alone

  // Rule 9
  by_organizer = tx.keeps_rule(
    "only the organizer changes a trip or its costs",
    all_trip_changes(before, after, tx, it => it.respects_organizer()),
  )
  proved require by_organizer

  // Rule 10
  same_units = tx.keeps_rule(
    "a trip's time zone and currency never change",
    all_trip_changes(before, after, tx, it => it.keeps_zone_and_currency()),
  )
  proved require same_units

  // Rule 7
  locks_hold = tx.keeps_rule(
    "a cost that's locked in isn't raised or moved",
    all_trip_changes(before, after, tx, it => it.keeps_locked_costs()),
  )
  proved require locks_hold
}

fn starts_trips_fairly(before: State, after: State, tx: saved_state.Tx) -> Bool {
  after.trips.all_changes(before.trips, (id, old_row, new_row) => {
    old_row is not none or (opened(id, new_row) is some(trip) and is_fair_start(trip, tx.user_id))
  })
}

// Tests each trip that was edited. Deleting one breaks every rule, unless its organizer does it.
fn all_trip_changes(
  before: State,
  after: State,
  tx: saved_state.Tx,
  holds: fn(Change) -> Bool,
) -> Bool {
  after.trips.all_changes(before.trips, (id, old_row, new_row) => {
    if old_row is none { return true }
    was = opened(id, old_row) else return false
    if new_row is none { return tx.user_id == was.organizer }

    trip = opened(id, new_row) else return false
    holds(Change { before: was, after: trip, actor: tx.user_id, today: was.day_at(tx.now) })
  })
}

// ## Joining and leaving

fn place_rules(before: State, after: State, edit tx: saved_state.Tx) {
  // Rule 8
  by_choice = tx.keeps_rule(
    "nobody joins or leaves for someone else",
    all_trip_changes(before, after, tx, it => it.moves_only_the_actor()),
  )
  proved require by_choice

  // Rule 8
  true_list = tx.keeps_rule(
    "a trip lists just the people who have joined it",
    all_trip_changes(before, after, tx, it => it.lists_just_who_joined()),
  )
  proved require true_list

  // Rule 3
  in_turn = tx.keeps_rule(
    "one newcomer releases one person, earliest departure first",
    all_trip_changes(before, after, tx, it => it.keeps_the_line()),
  )
  proved require in_turn

  // Rule 13
  is_approved = tx.keeps_rule(
    "only a newcomer who has been approved releases anyone",
    releases_only_with_approval(before, after, tx),
  )
  proved require is_approved

  // Rule 2
  others_safe = tx.keeps_rule(
    "a departure raises nobody's share of a locked cost",
    all_trip_changes(before, after, tx, it => it.raises_no_locked_share()),
  )
  proved require others_safe

  // Rule 1
  leaver_held = tx.keeps_rule(
    "a leaver owes their share of just the locked costs",
    all_trip_changes(before, after, tx, it => it.holds_leaver_to_locked_costs()),
  )
  proved require leaver_held

  // Rule 5
  debt_capped = tx.keeps_rule(
    "what someone owes never goes up after they've left",
    all_trip_changes(before, after, tx, it => it.raises_no_leavers_debt()),
  )
  proved require debt_capped
}

fn releases_only_with_approval(before: State, after: State, tx: saved_state.Tx) -> Bool {
  after.trips.all_changes(before.trips, (id, old_row, new_row) => {
    was = opened(id, old_row) else return true
    trip = opened(id, new_row) else return true
    not replaces_someone(was, trip, tx.user_id) or before.status_of(id, tx.user_id) == :approved
  })
}

// ## A trip's money

fn money_rules(before: State, after: State, edit tx: saved_state.Tx) {
  // Rule 18
  tx.guard_rule(
    "no rise takes what's paid toward a cost past its total",
    all_trip_changes(before, after, tx, it => it.overpays_no_supplier()),
  )

  // Rule 18
  tx.guard_rule(
    "a cost with anything paid toward it isn't removed",
    all_trip_changes(before, after, tx, it => it.keeps_paid_costs()),
  )

  // Rule 20
  tx.guard_rule(
    "an old total can only be cleared",
    all_trip_changes(before, after, tx, it => it.only_clears_old_totals()),
  )

  // Rule 19
  all_settled = tx.keeps_rule(
    "a trip that concerns others isn't deleted",
    deletes_only_settled_trips(before, after),
  )
  proved require all_settled
}

fn deletes_only_settled_trips(before: State, after: State) -> Bool {
  after.trips.all_changes(before.trips, (id, old_row, new_row) => {
    if new_row is not none { return true }
    was = opened(id, old_row) else return false
    not Books(was, before.payments_of(id, private_rows.read_as(id))).concern_others()
  })
}

// ## History

fn history_rules(before: State, after: State, edit tx: saved_state.Tx) {
  // Rule 10
  history_fixed = tx.keeps_rule("history is never rewritten", keeps_history(before, after))
  proved require history_fixed

  // Rule 11
  is_recorded = tx.keeps_rule(
    "a trip's history has a line for each change, and goes with it",
    records_each_change(before, after),
  )
  proved require is_recorded

  // Rule 11
  is_signed = tx.keeps_rule(
    "a new line has today's date, and the name of the member who acted",
    signs_new_events(before, after, tx),
  )
  proved require is_signed

  // Rule 11
  tx.guard_rule("a new line goes at the end of its history", adds_events_last(before, after))
}

fn keeps_history(before: State, after: State) -> Bool {
  after.events.all_changes(before.events, (key, old_row, new_row) => {
    old_row is none or (new_row is none and not after.trips.has(key.0))
  })
}

fn records_each_change(before: State, after: State) -> Bool {
  after.trips.all_changes(before.trips, (id, _, new_row) => {
    expected = if new_row is none { 0 } else { before.events.count_under(id) + 1 }
    after.events.count_under(id) == expected
  })
}

fn signs_new_events(before: State, after: State, tx: saved_state.Tx) -> Bool {
  after.events.all_changes(before.events, (key, _, new_row) => {
    if new_row is none { return true }
    event = opened(key.0, new_row) else return false
    stored = after.trips.get(key.0)
    trip = opened(key.0, stored) else return false
    event.actor == tx.user_id and trip.people.has(tx.user_id) and event.day == trip.day_at(tx.now)
  })
}

fn adds_events_last(before: State, after: State) -> Bool {
  after.events.all_changes(before.events, (key, _, new_row) => {
    new_row is none or before.events.all().under(key.0).after(key).count() == 0
  })
}

// ## Requests

fn request_rules(before: State, after: State, edit tx: saved_state.Tx) {
  // Rule 13 rests on these two, which keep an approval from being forged or used twice.
  is_own_part = tx.keeps_rule(
    "only its guest makes a request, and only the organizer answers or clears it",
    changes_requests_fairly(before, after, tx),
  )
  proved require is_own_part

  none_left_over = tx.keeps_rule(
    "a request goes with its link, or when its guest joins",
    clears_spent_requests(before, after, tx),
  )
  proved require none_left_over
}

fn changes_requests_fairly(before: State, after: State, tx: saved_state.Tx) -> Bool {
  after.requests.all_changes(before.requests, (key, old_row, new_row) => {
    (id, guest) = key
    stored = before.trips.get(id)
    was = opened(id, stored) else return false
    match (old_row, new_row) {
      (none, _) => tx.user_id == guest and new_row?.status == :unanswered
      (_, some(request)) => tx.user_id == was.organizer and old_row?.address == request.address
      (_, none) => tx.user_id == was.organizer or has_just_joined(before, after, id, guest)
    }
  })
}

fn clears_spent_requests(before: State, after: State, tx: saved_state.Tx) -> Bool {
  after.trips.all_changes(before.trips, (id, old_row, new_row) => {
    was = opened(id, old_row) else return true
    if opened(id, new_row)?.link_code != was.link_code {
      return after.requests.count_under(id) == 0
    }

    not (after.requests.has((id, tx.user_id)) and has_just_joined(before, after, id, tx.user_id))
  })
}

fn has_just_joined(before: State, after: State, id: Str, person: Str) -> Bool {
  (old_row, new_row) = (before.trips.get(id), after.trips.get(id))
  opened(id, old_row)?.sheet.is_going(person) == false
    and opened(id, new_row)?.sheet.is_going(person) == true
}

// ## Payments

fn payment_rules(before: State, after: State, edit tx: saved_state.Tx) {
  // Rule 16
  fair_steps = tx.keeps_rule(
    "a payment takes more than its sender's word, and is then final",
    changes_payments_fairly(before, after, tx),
  )
  proved require fair_steps

  // Rule 11
  steps_recorded =
    tx.keeps_rule("each step of a payment adds a line", records_each_payment_step(before, after))
  proved require steps_recorded

  go_with_trip =
    tx.keeps_rule("a trip's payments go with it", deletes_payments_with_trip(before, after))
  proved require go_with_trip
}

fn changes_payments_fairly(before: State, after: State, tx: saved_state.Tx) -> Bool {
  after.payments.all_changes(before.payments, (key, old_row, new_row) => {
    id = key.0
    if new_row is none { return not after.trips.has(id) }
    stored = before.trips.get(id)
    trip = opened(id, stored) else return false
    payment = opened(id, new_row) else return false
    is_fair_payment_step(trip, tx.user_id, opened(id, old_row), payment)
  })
}

fn records_each_payment_step(before: State, after: State) -> Bool {
  after.payments.all_changes(before.payments, ((id, _), _, new_row) => {
    new_row is none or after.events.count_under(id) == before.events.count_under(id) + 1
  })
}

fn deletes_payments_with_trip(before: State, after: State) -> Bool {
  after.trips.all_changes(before.trips, (id, _, new_row) => {
    new_row is not none or after.payments.count_under(id) == 0
  })
}
