// The first screen lists the user's trips.
import icons { Icon }
import ../../share/names { isolated }
import ../../src/trips { TripCard }
import ./layout { Shell }
import ./plan { WhereAndWhen }
import ./position { PositionNotes }
import ./welcome { HouseRules }
import ./words { day_after, money, release_text, short_date }

view Home() at "/" in Shell {
  live cards = await Server.trips.mine()

  <title>"Your trips"</title>
  <main class="flow">
    <header>
      <h1>"Your trips"</h1>
      <a class="button primary" href="/new"><Icon name={icons.plus}/>"Plan a trip"</a>
    </header>
    if @cards.is_empty() {
      <div class="empty">
        <Icon name={icons.luggage}/>
        <h2>"No trips yet"</h2>
        <p>"Plan one, or open the invitation link that a friend sent you."</p>
      </div>
    } else {
      <div class="trip-cards">
        for card in @cards { <Card card={card}/> }
      </div>
    }
    <section><h2>"How it works"</h2><HouseRules/></section>
  </main>
}

view Card(card: TripCard) {
  <a class="trip-card" href="/trips/{card.id}">
    <div class="scenery">
      <h2>{isolated(card.plan.name)}</h2>
      <WhereAndWhen plan={card.plan}/>
    </div>
    <div class="two-lines">
      <Summary card={card}/>
      if card.requests_to_answer > 0 {
        <span class="badge warning">
          "{card.requests_to_answer.with_noun("request", "requests")} to answer"
        </span>
      }
    </div>
    <PositionNotes position={card.position} currency={card.currency}/>
  </a>
}

view Summary(card: TripCard) {
  match card.standing {
    :going(quote) => {
      <b>"You're going, for {money(quote.share, card.currency)}"</b>
      <small>
        "Leaving costs {money(quote.price, card.currency)} today"
        if quote.rises.first() is some(rise) {
          ", and {money(rise.price, card.currency)} from "
          <span class="date">{short_date(day_after(rise.after), card.today)}</span>
        }
      </small>
    }
    :waiting(hold) => {
      <b class="held">"You've left, and are held to {money(hold.owes, card.currency)}"</b>
      <small>"You'll owe nothing {release_text(hold.turn)}"</small>
    }
    :trip_over(owes) => {
      <b>"This trip is over"</b>
      <small>"Your share came to {money(owes, card.currency)}"</small>
    }
    :former => {
      <b>"You've left"</b>
      if card.position.balance <= 0 { <small>"You owe nothing"</small> }
    }
  }
}
