// What the server saves, and the rules that it follows. Rows are held in memory, and each change is
// synced to a log on disk before the reply is sent.
import time
import server/members
import server/private_rows { Private }
import server/saved_state
import server/store
import ./books { Books }
import ./event { Deed, Event }
import ./payment { Payment }
import ./request { Request, Status }
import ./trip { Trip, day_in }
import ./trip_rules { Change, is_fair_edit, is_fair_start, is_fair_payment_step, replaces_someone }

// A form shows the message that follows each `where`.
pub type UserName = Text
  where not it.is_blank() and it.char_count() <= 100, "Enter a name of up to 100 characters."

pub data TripIndexes { person: store.Index<Text> }

pub TripIndexes is store.Indexes<Text, Private<Trip>> {
  fn add_keys(edit self, _id: Text, stored: Private<Trip>) {
    people = copy stored.read_for_index(@person).people
    for person in people { @person.add(person) }
  }
}

// `recorder` is a trip's id and a user's.
pub data PaymentIndexes { recorder: store.Index<(Text, Text)> }

pub PaymentIndexes is store.Indexes<(Text, Text), Private<Payment>> {
  fn add_keys(edit self, key: (Text, Text), stored: Private<Payment>) {
    recorder = copy stored.read_for_index(@recorder).recorder
    @recorder.add((key.0, recorder))
  }
}

// The owner of a private row is its trip's id.
pub type State {
  // By user id. A trip shows these through its Roster.
  pub names: store.Table<Text, UserName> = store.Table(),
  // By trip id.
  pub trips: store.Table<Text, Private<Trip>, store.InMemory, TripIndexes> = store.Table(),
  // By trip id, and then in the order that they happened.
  pub events: store.Table<(Text, Text), Private<Event>> = store.Table(),
  // By trip id, and then by the guest's user id.
  pub requests: store.Table<(Text, Text), Request> = store.Table(),
  // By trip id, and then by the payment's.
  pub payments: store.Table<(Text, Text), Private<Payment>, store.InMemory, PaymentIndexes> =
    store.Table(),
}

pub State is store.Tables

// Only claims can call this. Code gets its trips from access.stet.
pub spec fn State.saved_trip(self, id: Str) -> Trip? { opened(id, @trips.row(id)) }

pub spec fn State.saved_address(self, id: Str, guest: Str) -> Text? {
  opened(id, @requests.row((id, guest))?.address)
}

pub spec fn State.saved_payment(self, id: Str, payment_id: Str) -> Payment? {
  opened(id, @payments.row((id, payment_id)))
}

// This is none if they haven't asked for a place on that trip.
pub fn State.status_of(self, id: Str, guest: Str) -> Status? { @requests.get((id, guest))?.status }

pub fn State.payments_of(self, id: Str, reader: private_rows.Reader) -> List<Payment> {
  @payments.all().under(id).values().filter_map(stored => some(copy try stored.read(reader)))
}

// Whether just this trip has changed since `before`, by the rules, and its history says who did it.
// Each mutation that edits a trip claims this, and `State.rules` is proved from that.
pub spec fn State.is_fair_save(self, before: State, id: Str, tx: saved_state.Tx) -> Bool {
  was = before.saved_trip(id) else return false
  trip = @saved_trip(id) else return false
  today = day_in(was.zone, tx.now) else return false
  @trips.differs_only_at(before.trips, id)
    and is_fair_edit(was, trip, tx.user_id, today)
    and @has_new_event(before, id, tx.user_id, today)
}

// The same for a payment. Each mutation that changes one claims this.
pub spec fn State.is_fair_payment(
  self,
  before: State,
  id: Str,
  payment_id: Str,
  tx: saved_state.Tx,
) -> Bool {
  trip = before.saved_trip(id) else return false
  payment = @saved_payment(id, payment_id) else return false
  today = day_in(trip.zone, tx.now) else return false
  @payments.differs_only_at(before.payments, (id, payment_id))
    and is_fair_payment_step(trip, tx.user_id, before.saved_payment(id, payment_id), payment)
    and trip.people.has(tx.user_id)
    and @has_new_event(before, id, tx.user_id, today)
}

spec fn State.has_new_event(self, before: State, id: Str, actor: Str, day: time.Date) -> Bool {
  @events.count_in(:under(id)) == before.events.count_in(:under(id)) + 1
    and every key: (Text, Text) {
      identical(@events.row(key), before.events.row(key))
        or (key.0 == id
          and before.events.row(key) is none
          and opened(id, @events.row(key)) is some(event)
          and event.actor == actor
          and event.day == day)
    }
}

pub fn State.add(edit self, edit tx: saved_state.Tx, id: Str, take trip: Trip) {
  @record(edit tx, id, trip, :planned)
  @trips.insert(id, Private(id, trip))
}

// Saves an edited trip, and adds what was done to its history.
pub fn State.save(edit self, edit tx: saved_state.Tx, id: Str, take trip: Trip, deed: Deed) {
  claim @trips.differs_only_at(old @trips, id) and identical(@saved_trip(id), some(old trip))
  claim day_in(old trip.zone, tx.now) is some(today)
    and @has_new_event(old self, id, tx.user_id, today)

  @record(edit tx, id, trip, deed)
  @trips.put(id, Private(id, trip))
}

// Saves a payment that's new, confirmed or canceled, and adds that to its trip's history.
pub fn State.save_payment(
  edit self,
  edit tx: saved_state.Tx,
  id: Str,
  trip: Trip,
  take payment: Payment,
  deed: Deed,
) {
  claim @payments.differs_only_at(old @payments, (id, old payment.id))
  claim identical(@saved_payment(id, old payment.id), some(old payment))
  claim day_in(trip.zone, tx.now) is some(today) and @has_new_event(old self, id, tx.user_id, today)

  @record(edit tx, id, trip, deed)
  @payments.put((id, copy payment.id), Private(id, payment))
}

fn State.record(edit self, edit tx: saved_state.Tx, id: Str, trip: Trip, deed: Deed) {
  event = Event { day: trip.day_at(tx.now), actor: tx.user_id, deed }
  @events.insert((id, tx.new_id()), Private(id, event))
}

pub const database = saved_state.Database<State>.new()

// Users sign in with an email address that they've shown is theirs. Their session is in a cookie.
pub const store_options: saved_state.Options = saved_state.Options {
  members: members.Options { token_transport: :cookie, names: :confirmed_emails },
}

pub State is saved_state.Stored {
  keeps_members = true
  keeps_jobs = true

  // This runs after every change, whichever mutation, job or sign-up made it. If a rule is broken,
  // nothing is saved. Those that say `keeps_rule` are also proved never to be broken.
  fn rules(before: State, after: State, edit tx: saved_state.Tx) {
    // A new table won't compile until it's listed here. Give it a rule, or write `name: _`.
    State { names, trips, events, requests, payments } = after

    only_own_name = names.all_changes(before.names, (member_id, _, _) => member_id == tx.user_id)
    tx.guard_rule("nobody can set someone else's name", only_own_name)

    names_fixed = names.all_old_rows(before.names, _ => false)
    kept_names_fixed = tx.keeps_rule("an account's name never changes", names_fixed)
    proved require kept_names_fixed

    starts_alone = trips.all_changes(before.trips, (id, old_row, new_row) => {
      old_row is not none or (opened(id, new_row) is some(trip) and is_fair_start(trip, tx.user_id))
    })

    kept_starts_alone =
      tx.keeps_rule("a new trip has nobody on it but whoever planned it", starts_alone)
    proved require kept_starts_alone

    by_organizer = all_trip_changes(before, after, tx, it => it.respects_organizer())
    kept_by_organizer =
      tx.keeps_rule("only the organizer changes a trip or its costs", by_organizer)
    proved require kept_by_organizer

    same_units = all_trip_changes(before, after, tx, it => it.keeps_zone_and_currency())
    kept_same_units = tx.keeps_rule("a trip's time zone and currency never change", same_units)
    proved require kept_same_units

    locks_hold = all_trip_changes(before, after, tx, it => it.keeps_locked_costs())
    kept_locks_hold = tx.keeps_rule("a cost that's locked in isn't raised or moved", locks_hold)
    proved require kept_locks_hold

    by_choice = all_trip_changes(before, after, tx, it => it.moves_only_the_actor())
    kept_by_choice = tx.keeps_rule("nobody joins or leaves for someone else", by_choice)
    proved require kept_by_choice

    true_list = all_trip_changes(before, after, tx, it => it.lists_just_who_joined())
    kept_true_list = tx.keeps_rule("a trip lists just the people who have joined it", true_list)
    proved require kept_true_list

    in_turn = all_trip_changes(before, after, tx, it => it.keeps_the_line())
    kept_in_turn =
      tx.keeps_rule("one newcomer releases one person, earliest departure first", in_turn)
    proved require kept_in_turn

    is_approved = trips.all_changes(before.trips, (id, old_row, new_row) => {
      was = opened(id, old_row) else return true
      trip = opened(id, new_row) else return true
      not replaces_someone(was, trip, tx.user_id) or before.status_of(id, tx.user_id) == :approved
    })

    kept_is_approved =
      tx.keeps_rule("only a newcomer who has been approved releases anyone", is_approved)
    proved require kept_is_approved

    others_safe = all_trip_changes(before, after, tx, it => it.raises_no_locked_share())
    kept_others_safe =
      tx.keeps_rule("a departure raises nobody's share of a locked cost", others_safe)
    proved require kept_others_safe

    leaver_held = all_trip_changes(before, after, tx, it => it.holds_leaver_to_locked_costs())
    kept_leaver_held =
      tx.keeps_rule("a leaver owes their share of just the locked costs", leaver_held)
    proved require kept_leaver_held

    debt_capped = all_trip_changes(before, after, tx, it => it.raises_no_leavers_debt())
    kept_debt_capped =
      tx.keeps_rule("what someone owes never goes up after they've left", debt_capped)
    proved require kept_debt_capped

    within_total = all_trip_changes(before, after, tx, it => it.overpays_no_supplier())
    tx.guard_rule("no rise takes what's paid toward a cost past its total", within_total)

    paid_costs_stay = all_trip_changes(before, after, tx, it => it.keeps_paid_costs())
    tx.guard_rule("a cost with anything paid toward it isn't removed", paid_costs_stay)

    only_cleared = all_trip_changes(before, after, tx, it => it.only_clears_old_totals())
    tx.guard_rule("an old total can only be cleared", only_cleared)

    all_settled = trips.all_changes(before.trips, (id, old_row, new_row) => {
      if new_row is not none { return true }
      was = opened(id, old_row) else return false
      not Books(was, before.payments_of(id, private_rows.read_as(id))).concern_others()
    })

    kept_all_settled = tx.keeps_rule("a trip that concerns others isn't deleted", all_settled)
    proved require kept_all_settled

    history_fixed = events.all_changes(before.events, (key, old_row, new_row) => {
      old_row is none or (new_row is none and not trips.has(key.0))
    })

    kept_history_fixed = tx.keeps_rule("history is never rewritten", history_fixed)
    proved require kept_history_fixed

    is_recorded = trips.all_changes(before.trips, (id, _, new_row) => {
      events.count_under(id) == if new_row is none { 0 } else { before.events.count_under(id) + 1 }
    })

    kept_is_recorded =
      tx.keeps_rule("a trip's history has a line for each change, and goes with it", is_recorded)
    proved require kept_is_recorded

    is_signed = events.all_changes(before.events, (key, _, new_row) => {
      if new_row is none { return true }
      event = opened(key.0, new_row) else return false
      stored = trips.get(key.0)
      trip = opened(key.0, stored) else return false
      event.actor == tx.user_id and trip.people.has(tx.user_id) and event.day == trip.day_at(tx.now)
    })

    kept_is_signed =
      tx.keeps_rule("a new line has today's date, and the name of the member who acted", is_signed)
    proved require kept_is_signed

    is_newest = events.all_changes(before.events, (key, _, new_row) => {
      new_row is none or before.events.all().under(key.0).after(key).count() == 0
    })

    tx.guard_rule("a new line goes at the end of its history", is_newest)

    is_own_part = requests.all_changes(before.requests, (key, old_row, new_row) => {
      (id, guest) = key
      stored = before.trips.get(id)
      was = opened(id, stored) else return false
      match (old_row, new_row) {
        (none, _) => tx.user_id == guest and new_row?.status == :unanswered
        (_, some(request)) => tx.user_id == was.organizer and old_row?.address == request.address
        (_, none) => tx.user_id == was.organizer or has_just_joined(before, after, id, guest)
      }
    })

    kept_is_own_part = tx.keeps_rule(
      "only its guest makes a request, and only the organizer answers or clears it",
      is_own_part,
    )
    proved require kept_is_own_part

    none_left_over = trips.all_changes(before.trips, (id, old_row, new_row) => {
      was = opened(id, old_row) else return true
      if opened(id, new_row)?.link_code != was.link_code { return requests.count_under(id) == 0 }
      not (requests.has((id, tx.user_id)) and has_just_joined(before, after, id, tx.user_id))
    })

    kept_none_left_over =
      tx.keeps_rule("a request goes with its link, or when its guest joins", none_left_over)
    proved require kept_none_left_over

    fair_steps = payments.all_changes(before.payments, (key, old_row, new_row) => {
      id = key.0
      if new_row is none { return not trips.has(id) }
      stored = before.trips.get(id)
      trip = opened(id, stored) else return false
      payment = opened(id, new_row) else return false
      is_fair_payment_step(trip, tx.user_id, opened(id, old_row), payment)
    })

    kept_fair_steps =
      tx.keeps_rule("a payment takes more than its sender's word, and is then final", fair_steps)
    proved require kept_fair_steps

    steps_recorded = payments.all_changes(before.payments, ((id, _), _, new_row) => {
      new_row is none or events.count_under(id) == before.events.count_under(id) + 1
    })

    kept_steps_recorded = tx.keeps_rule("each step of a payment adds a line", steps_recorded)
    proved require kept_steps_recorded

    go_with_trip = trips.all_changes(before.trips, (id, _, new_row) => {
      new_row is not none or payments.count_under(id) == 0
    })

    kept_go_with_trip = tx.keeps_rule("a trip's payments go with it", go_with_trip)
    proved require kept_go_with_trip
  }
}

fn has_just_joined(before: State, after: State, id: Str, person: Str) -> Bool {
  (old_row, new_row) = (before.trips.get(id), after.trips.get(id))
  opened(id, old_row)?.sheet.is_going(person) == false
    and opened(id, new_row)?.sheet.is_going(person) == true
}

// Tests each trip that was edited. Deleting one breaks every rule, unless its organizer does it.
fn all_trip_changes(
  before: State,
  after: State,
  tx: saved_state.Tx,
  holds: fn(Change) -> Bool,
) -> Bool {
  after.trips.all_changes(before.trips, (id, old_row, new_row) => {
    if old_row is none { return true }
    was = opened(id, old_row) else return false
    if new_row is none { return tx.user_id == was.organizer }

    trip = opened(id, new_row) else return false
    holds(Change { before: was, after: trip, actor: tx.user_id, today: was.day_at(tx.now) })
  })
}

// Returns none if there's no row, or if it belongs to another trip.
fn opened<T>(trip_id: Str, row: Private<T>?) -> read T? {
  from row

  (try row).read(private_rows.read_as(trip_id))
}
