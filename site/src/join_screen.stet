// What an invitation link opens.
import calls { Seen }
import router
import ../../share/names { isolated }
import ../../src/joining { Offer, Terms }
import ../../src/request { Status }
import ../../src/requests
import ../../src/trips { Heading }
import ./confirming { confirming }
import ./cost_list { CostTable }
import ./layout { Shell }
import ./plan { Banner }
import ./welcome { HouseRules }
import ./words { money }

const offer_changed = "This offer has changed. Check it again, and then join."

view Join(id: Text, code: Text) at "/join/{id}/{code}" in Shell {
  live invitation = await Server.joining.invitation(id, code)
  live trip = @invitation.trip
  live terms: Terms? = if @invitation.entry is :open(offer) { offer.terms } else { none }
  live decision = confirming(@terms, offer_changed, on.confirm: await join(value))

  fn join(seen: Seen<Terms>) {
    await Server.joining.join(id, code, seen)
    router.push("/trips/{id}")
  }

  <title>"Join {isolated(@trip.plan.name)}"</title>
  <main class="flow">
    <Banner
      plan={@trip.plan}
      caption="Organized by {isolated(@trip.organizer_name)} · {@invitation.going_count} going"
    />
    match @invitation.entry {
      :open(offer) => <OfferForm
        trip={@trip}
        code={code}
        offer={offer}
        needs_approval={@invitation.needs_approval}
        status={@invitation.request}
        decision={@decision}
      />
      :closed(reason) => <p class="alert warning">{reason}</p>
      :already_going => {
        <div class="empty">
          <h2>"You're on this trip"</h2>
          <a class="button primary" href="/trips/{id}">"Open it"</a>
        </div>
      }
    }
    <section><h2>"How it works"</h2><HouseRules/></section>
  </main>
}

view OfferForm(
  trip: Heading,
  code: Str,
  offer: Offer,
  needs_approval: Bool,
  status: Status?,
  decision: confirming<Terms>,
) {
  <div class="card stack">
    <dl class="figures">
      <div><dt>"Your share would be"</dt><dd>{money(offer.terms.total, trip.currency)}</dd></div>
      <div>
        <dt>"Locked in as soon as you join"</dt>
        <dd>{money(offer.terms.locked, trip.currency)}</dd>
      </div>
    </dl>
    if offer.terms.releases is some(name) {
      <p class="alert success">
        "You'd take over from {isolated(name)}, who would then owe nothing."
      </p>
    } else if offer.terms.is_own_place {
      <p class="alert">"You'd take your own place back, and give up your turn in line."</p>
    }
    if status is some(known) {
      <p class="request" role="status">
        <b>{status_text(known)}</b>
        if offer.terms.releases is none {
          " Nobody is in line now, so you need no approval."
        } else if known is :approved {
          " The place isn't held for you until you join."
        }
      </p>
    }
    if not needs_approval {
      <div class="row">
        <button class="primary" on.click={await decision.press()}>"Join the trip"</button>
      </div>
    } else if status is none {
      <p class="request">
        "Taking someone's place needs approval. If you ask, the organizer will see your email address. Asking commits you to nothing."
      </p>
      <div class="row">
        <button class="primary" on.click={await Server.requests.ask(trip.id, code)}>
          "Ask for this place"
        </button>
      </div>
    }
  </div>
  if not offer.costs.is_empty() {
    <section><h2>"Costs"</h2><CostTable trip={trip} listed={offer.costs}/></section>
  }
}

table status_text(status: Status) -> Str {
  :unanswered => "The organizer hasn't answered your request yet."
  :approved   => "The organizer has approved your request."
  :declined   => "The organizer has declined your request."
}
