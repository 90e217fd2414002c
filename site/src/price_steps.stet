// A staircase that shows the price of leaving today, and after each of its next rises.
import ../../src/leaving { Quote }
import ../../src/trips { Heading }
import ./words { day_after, money, short_date }

// More steps than this wouldn't fit on a phone.
const max_rises = 3

pub view PriceSteps(trip: Heading, quote: Quote) {
  highest = quote.rises.last() else return

  <figure class="price-steps">
    <figcaption>"The price of leaving, if nothing else changes"</figcaption>
    <ol>
      <Step trip={trip} label="Today" price={quote.price} highest={highest.price}/>
      for i, rise in quote.rises[..min(max_rises, quote.rises.size)] key i {
        <Step
          trip={trip}
          label={short_date(day_after(rise.after), trip.today)}
          price={rise.price}
          highest={highest.price}
        />
      }
    </ol>
    if quote.rises.size > max_rises {
      <small class="muted">
        "It goes on up to {money(highest.price, trip.currency)} on {short_date(day_after(highest.after), trip.today)}."
      </small>
    }
  </figure>
}

// `highest` is a price that has risen, so it's never 0.
view Step(trip: Heading, label: Str, price: Int, highest: Int) {
  <li>
    <div class="track">
      <div class="bar" style.height="{price * 100 / highest}%">
        <b>{money(price, trip.currency)}</b>
      </div>
    </div>
    <span>{label}</span>
  </li>
}
