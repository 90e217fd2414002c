// The card that tells someone what they owe, and what leaving would cost them.
import icons { Icon }
import ../../src/joining
import ../../src/leaving { Hold, Quote, Standing }
import ../../src/trips { Heading }
import ./invite { InviteButton }
import ./price_steps { PriceSteps }
import ./words { day_after, money, release_text, short_date, zone_label }

pub view StandingCard(trip: Heading, standing: Standing) {
  match standing {
    :going(quote) => <GoingCard trip={trip} quote={quote}/>
    :waiting(hold) => <WaitingCard trip={trip} hold={hold}/>
    :trip_over(owes) => {
      <dl class="card figures">
        <div>
          <dt>"This trip is over. Your share came to"</dt><dd>{money(owes, trip.currency)}</dd>
        </div>
      </dl>
    }
    :former => {}
  }
}

view GoingCard(trip: Heading, quote: Quote) {
  <div class="card standing">
    <div class="stack">
      <dl class="figures">
        <div><dt>"Your share if you go"</dt><dd>{money(quote.share, trip.currency)}</dd></div>
        <div>
          <dt>"If you left today"</dt><dd class="held">{money(quote.price, trip.currency)}</dd>
        </div>
      </dl>
      <NextRise trip={trip} quote={quote}/>
      if quote.may_leave {
        <div class="row">
          <a class="button" href="/trips/{trip.id}/leave">
            <Icon name={icons.door_open}/>"I can't make it"
          </a>
        </div>
      } else {
        <small class="muted">"To leave, first make someone else the organizer."</small>
      }
    </div>
    <PriceSteps trip={trip} quote={quote}/>
  </div>
}

pub view NextRise(trip: Heading, quote: Quote) {
  <p class="next-rise">
    if quote.rises.first() is some(rise) {
      "That rises to "
      <b>{money(rise.price, trip.currency)}</b>
      if rise.after == trip.today {
        <b class="danger">" at midnight tonight"</b>
        ", {zone_label(trip.zone)} time"
      } else {
        " on "
        <b>{short_date(day_after(rise.after), trip.today)}</b>
      }
      "."
    } else if quote.share == 0 {
      "Leaving is free until a cost is added and locks in."
    } else {
      "Every cost is locked in, so that only rises if another is added."
    }
  </p>
}

view WaitingCard(trip: Heading, hold: Hold) {
  live code = Server.joining.link_code(trip.id)

  <div class="card stack waiting">
    <dl class="figures">
      <div>
        <dt>"You've left, and are held to"</dt>
        <dd class="held">{money(hold.owes, trip.currency)}</dd>
      </div>
      <div><dt>"Your turn in line"</dt><dd>"No. {hold.turn}"</dd></div>
    </dl>
    <p>"You'll owe nothing {release_text(hold.turn)}."</p>
    <div class="row">
      <InviteButton trip_id={trip.id} label="Find a replacement" class="primary"/>
      if @code is some(code) {
        <a class="button" href="/join/{trip.id}/{code}">"I can come after all"</a>
      }
    </div>
  </div>
}
