// What the server saves, and the rules that it follows. Rows are held in memory, and each change is
// synced to a log on disk before the reply is sent.
part state_rules

import time
import server/members
import server/private_rows { Private }
import server/saved_state
import server/store
import ./books { Books }
import ./event { Deed, Event }
import ./payment { Payment }
import ./request { Request, Status }
import ./trip { Trip, day_in }
import ./trip_rules { Change, is_fair_edit, is_fair_start, is_fair_payment_step, replaces_someone }

// A form shows the message that follows each `where`.
pub type UserName = Text
  where not it.is_blank() and it.char_count() <= 100, "Enter a name of up to 100 characters."

pub data TripIndexes { person: store.Index<Text> }

pub TripIndexes is store.Indexes<Text, Private<Trip>> {
  fn add_keys(edit self, _id: Text, stored: Private<Trip>) {
    people = copy stored.read_for_index(@person).people
    for person in people { @person.add(person) }
  }
}

// `recorder` is a trip's id and a user's.
pub data PaymentIndexes { recorder: store.Index<(Text, Text)> }

pub PaymentIndexes is store.Indexes<(Text, Text), Private<Payment>> {
  fn add_keys(edit self, key: (Text, Text), stored: Private<Payment>) {
    recorder = copy stored.read_for_index(@recorder).recorder
    @recorder.add((key.0, recorder))
  }
}

// The owner of a private row is its trip's id.
pub type State {
  // By user id. A trip shows these through its Roster.
  pub names: store.Table<Text, UserName> = store.Table(),
  // By trip id.
  pub trips: store.Table<Text, Private<Trip>, store.InMemory, TripIndexes> = store.Table(),
  // By trip id, and then in the order that they happened.
  pub events: store.Table<(Text, Text), Private<Event>> = store.Table(),
  // By trip id, and then by the guest's user id.
  pub requests: store.Table<(Text, Text), Request> = store.Table(),
  // By trip id, and then by the payment's.
  pub payments: store.Table<(Text, Text), Private<Payment>, store.InMemory, PaymentIndexes> =
    store.Table(),
}

pub State is store.Tables

// Only claims can call this. Code gets its trips from access.stet.
pub spec fn State.saved_trip(self, id: Str) -> Trip? { opened(id, @trips.row(id)) }

pub spec fn State.saved_address(self, id: Str, guest: Str) -> Text? {
  opened(id, @requests.row((id, guest))?.address)
}

pub spec fn State.saved_payment(self, id: Str, payment_id: Str) -> Payment? {
  opened(id, @payments.row((id, payment_id)))
}

// This is none if they haven't asked for a place on that trip.
pub fn State.status_of(self, id: Str, guest: Str) -> Status? { @requests.get((id, guest))?.status }

pub fn State.payments_of(self, id: Str, reader: private_rows.Reader) -> List<Payment> {
  @payments.all().under(id).values().filter_map(stored => some(copy try stored.read(reader)))
}

// Whether just this trip has changed since `before`, by the rules, and its history says who did it.
// Each mutation that edits a trip claims this, and `State.rules` is proved from that.
pub spec fn State.is_fair_save(self, before: State, id: Str, tx: saved_state.Tx) -> Bool {
  was = before.saved_trip(id) else return false
  trip = @saved_trip(id) else return false
  today = day_in(was.zone, tx.now) else return false
  @trips.differs_only_at(before.trips, id)
    and is_fair_edit(was, trip, tx.user_id, today)
    and @has_new_event(before, id, tx.user_id, today)
}

// The same for a payment. Each mutation that changes one claims this.
pub spec fn State.is_fair_payment(
  self,
  before: State,
  id: Str,
  payment_id: Str,
  tx: saved_state.Tx,
) -> Bool {
  trip = before.saved_trip(id) else return false
  payment = @saved_payment(id, payment_id) else return false
  today = day_in(trip.zone, tx.now) else return false
  @payments.differs_only_at(before.payments, (id, payment_id))
    and is_fair_payment_step(trip, tx.user_id, before.saved_payment(id, payment_id), payment)
    and trip.people.has(tx.user_id)
    and @has_new_event(before, id, tx.user_id, today)
}

spec fn State.has_new_event(self, before: State, id: Str, actor: Str, day: time.Date) -> Bool {
  @events.count_in(:under(id)) == before.events.count_in(:under(id)) + 1
    and every key: (Text, Text) {
      identical(@events.row(key), before.events.row(key))
        or (key.0 == id
          and before.events.row(key) is none
          and opened(id, @events.row(key)) is some(event)
          and event.actor == actor
          and event.day == day)
    }
}

pub fn State.add(edit self, edit tx: saved_state.Tx, id: Str, take trip: Trip) {
  @record(edit tx, id, trip, :planned)
  @trips.insert(id, Private(id, trip))
}

// Saves an edited trip, and adds what was done to its history.
pub fn State.save(edit self, edit tx: saved_state.Tx, id: Str, take trip: Trip, deed: Deed) {
  claim @trips.differs_only_at(old @trips, id) and identical(@saved_trip(id), some(old trip))
  claim day_in(old trip.zone, tx.now) is some(today)
    and @has_new_event(old self, id, tx.user_id, today)

  @record(edit tx, id, trip, deed)
  @trips.put(id, Private(id, trip))
}

// Saves a payment that's new, confirmed or canceled, and adds that to its trip's history.
pub fn State.save_payment(
  edit self,
  edit tx: saved_state.Tx,
  id: Str,
  trip: Trip,
  take payment: Payment,
  deed: Deed,
) {
  claim @payments.differs_only_at(old @payments, (id, old payment.id))
  claim identical(@saved_payment(id, old payment.id), some(old payment))
  claim day_in(trip.zone, tx.now) is some(today) and @has_new_event(old self, id, tx.user_id, today)

  @record(edit tx, id, trip, deed)
  @payments.put((id, copy payment.id), Private(id, payment))
}

fn State.record(edit self, edit tx: saved_state.Tx, id: Str, trip: Trip, deed: Deed) {
  event = Event { day: trip.day_at(tx.now), actor: tx.user_id, deed }
  @events.insert((id, tx.new_id()), Private(id, event))
}

pub const database = saved_state.Database<State>.new()

// Users sign in with an email address that they've shown is theirs. Their session is in a cookie.
pub const store_options: saved_state.Options = saved_state.Options {
  members: members.Options { token_transport: :cookie, names: :confirmed_emails },
}

pub State is saved_state.Stored {
  keeps_members = true
  keeps_jobs = true

  // This runs after every change, whichever mutation, job or sign-up made it. If a rule is broken,
  // nothing is saved. Those that say `keeps_rule` are also proved never to be broken.
  //
  // Most are in state_rules.stet. A `proved require` has to stay in this function, since Stet only
  // passes its helpers' on to each mutation if it has one of its own.
  fn rules(before: State, after: State, edit tx: saved_state.Tx) {
    // A new table won't compile until it's listed here, so that it isn't left without a rule.
    State { names: _, trips: _, events: _, requests: _, payments: _ } = after

    // Rule 12 rests on these two, since a trip works out its names from the accounts.
    tx.guard_rule("nobody can set someone else's name", sets_only_own_name(before, after, tx))

    names_fixed = tx.keeps_rule("an account's name never changes", keeps_names(before, after))
    proved require names_fixed

    trip_and_cost_rules(before, after, edit tx)
    place_rules(before, after, edit tx)
    money_rules(before, after, edit tx)
    history_rules(before, after, edit tx)
    request_rules(before, after, edit tx)
    payment_rules(before, after, edit tx)
  }
}

// Returns none if there's no row, or if it belongs to another trip.
fn opened<T>(trip_id: Str, row: Private<T>?) -> read T? {
  from row

  (try row).read(private_rows.read_as(trip_id))
}
