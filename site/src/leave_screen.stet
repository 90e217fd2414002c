// Where a traveler sees the price of leaving, and confirms it.
import calls { Seen }
import router
import ../../share/names { isolated }
import ../../src/costs { ListedCost }
import ../../src/leaving { Quote }
import ../../src/settling { Position }
import ../../src/shares
import ../../src/trip { Currency }
import ../../src/trips { Heading }
import ./confirming { confirming }
import ./price_steps { PriceSteps }
import ./standing { NextRise, StandingCard }
import ./trip_layout { TripLayout }
import ./words { money, release_text }

const price_changed = "The price has changed, so you're still on the trip. Please confirm again."

view Leave(id: Text) at "/trips/{id}/leave" in TripLayout {
  live trip = await Server.trips.heading(id)
  live standing = await Server.leaving.standing(id)
  live listed = await Server.costs.list(id)
  live payers = await Server.shares.payers(id)
  live outlook = await Server.leaving.outlook(id)
  live turn = @payers.count(payer => payer.role is :waiting) + 1
  live offer: Quote? = if @standing is :going(quote) and quote.may_leave { quote } else { none }
  live decision = confirming(@offer?.price, price_changed, on.confirm: await leave(value))

  fn leave(price: Seen<Int>) {
    await Server.leaving.leave(id, price)
    router.push("/trips/{id}")
  }

  <title>"Leave {isolated(@trip.plan.name)}?"</title>
  if @offer is some(quote) {
    <Confirmation trip={@trip} quote={quote} turn={@turn} outlook={@outlook} decision={@decision}/>
    <div class="columns">
      <section class="kept">
        <hgroup><h2>"You'd still owe"</h2><p>"It's too late to cancel these."</p></hgroup>
        <Shares listed={@listed.filter(row => row.is_locked)} currency={@trip.currency}/>
      </section>
      <section class="dropped">
        <hgroup>
          <h2>"You'd be let off"</h2><p>"The others can share these, or cancel them."</p>
        </hgroup>
        <Shares listed={@listed.filter(row => not row.is_locked)} currency={@trip.currency}/>
      </section>
    </div>
  } else {
    <StandingCard trip={@trip} standing={@standing}/>
  }
}

view Confirmation(
  trip: Heading,
  quote: Quote,
  turn: Int,
  outlook: Position?,
  decision: confirming<Int>,
) {
  <div class="card standing">
    <form on.submit={await decision.press()}>
      <dl class="figures">
        <div>
          <dt>"Leaving today costs you"</dt>
          <dd class="held">{money(quote.price, trip.currency)}</dd>
        </div>
      </dl>
      <div>
        <NextRise trip={trip} quote={quote}/>
        if quote.price > 0 {
          <p>"You'd be No. {turn} in line, and would owe nothing {release_text(turn)}."</p>
        }
        if outlook is some(position) { <Outlook position={position} currency={trip.currency}/> }
      </div>
      if decision.opening is some(opening_price) and opening_price != quote.price {
        <p class="alert warning" role="status">
          "It was {money(opening_price, trip.currency)} when you opened this screen, and it's now {money(quote.price, trip.currency)}."
        </p>
      }
      <div class="row">
        <button class="danger">"Leave at this price"</button>
        <a class="button" href="/trips/{trip.id}">"Stay on the trip"</a>
      </div>
    </form>
    <PriceSteps trip={trip} quote={quote}/>
  </div>
}

view Outlook(position: Position, currency: Currency) {
  <p class="outlook">
    if position.balance > 0 {
      "Counting what you've paid, you'd have {money(position.balance, currency)} to pay."
    } else if position.balance < 0 {
      "Counting what you've paid, you'd get {money(-position.balance, currency)} back."
    } else {
      "Counting what you've paid, you'd have nothing to pay."
    }
  </p>
  for i, refund in position.refunds key i {
    <p class="outlook">
      "You'd have a refund of {money(refund.amount, currency)} to collect for {isolated(refund.title)}."
    </p>
  }
}

view Shares(listed: [ListedCost], currency: Currency) {
  <ul class="list">
    for row in listed key row.cost.id {
      <li>
        <div>{isolated(row.cost.booking.title)}</div>
        <span class="number end">{money(row.my_share, currency)}</span>
      </li>
    }
    if listed.is_empty() { <li class="muted">"Nothing"</li> }
  </ul>
}
