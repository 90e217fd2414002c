// All that someone sees of a trip once they've left it, and aren't in line.
import ../../share/names { isolated }
import ../../src/payments
import ../../src/settling
import ../../src/trips
import ./layout { Shell }
import ./payment_list { PaymentLists }
import ./plan { Banner }
import ./position { PositionNotes }
import ./settle_up { SettleUp }

view Former(id: Text, edit unconfirmed_page: Int = 1, edit page: Int = 1) at "/left/{id}" in Shell {
  live card = await Server.trips.card(id)
  live summary = await Server.settling.summary(id)
  live unconfirmed = await Server.payments.list(id, false, @unconfirmed_page)
  live confirmed = await Server.payments.list(id, true, @page)

  <title>{isolated(@card.plan.name)}</title>
  <main class="flow">
    <Banner plan={@card.plan}/>
    <div class="row">
      if @card.standing is :former {
        <span>"You've left this trip, and you owe none of its costs."</span>
      } else {
        <a href="/trips/{id}">"You're on this trip's cost sheet. Open it"</a>
      }
      <a class="end" href="/">"Go to your trips"</a>
    </div>
    <div class="card"><PositionNotes position={@summary.position} currency={@card.currency}/></div>
    <SettleUp trip_id={id} currency={@card.currency} summary={@summary}/>
    <PaymentLists
      trip_id={id}
      currency={@card.currency}
      unconfirmed={@unconfirmed}
      confirmed={@confirmed}
      unconfirmed_page={edit @unconfirmed_page}
      confirmed_page={edit @page}
    />
  </main>
}
