// Who is going, and who is waiting to be replaced.
import avatar { Avatar }
import icons { Icon }
import ../../share/names { isolated }
import ../../src/shares { Payer }
import ../../src/trips { Heading }
import ./invite { InviteButton }
import ./words { money, short_date }

pub view People(trip: Heading, payers: [Payer]) {
  live going = payers.filter(payer => payer.role is :organizer | :traveler)
  live waiting = payers.filter(payer => payer.role == :waiting)

  <div class="columns people">
    <section>
      <header>
        <h2>"Going ({@going.size})"</h2>
        <InviteButton trip_id={trip.id} label="Invite friends"/>
      </header>
      <ul class="list going">
        for payer in @going {
          <li><Initials name={payer.name}/><Person trip={trip} payer={payer}/></li>
        }
      </ul>
    </section>
    <section>
      <header><h2>"Waiting to be replaced ({@waiting.size})"</h2></header>
      if @waiting.is_empty() {
        <p class="muted">
          "Anyone who leaves after a cost has locked in waits here, and owes their share until a newcomer takes it over."
        </p>
      }
      <ol class="list line">
        for i, payer in @waiting {
          <li><span class="turn">{i + 1}</span><Person trip={trip} payer={payer}/></li>
        }
      </ol>
    </section>
  </div>
}

// "Cy (2)" has the initials C2.
pub view Initials(name: Str) { <Avatar name={name.replace("(", "")}/> }

view Person(trip: Heading, payer: Payer) {
  <div><NameAndRole trip={trip} payer={payer}/></div>
  <span class="number end">{money(payer.owes, trip.currency)}</span>
}

// This goes beside a name. It's a badge with a picture, which nobody can type as part of theirs.
pub view Mark(icon: icons.Drawing, label: Str) {
  <span class="badge mark"><Icon name={icon}/>{label}</span>
}

pub view NameAndRole(trip: Heading, payer: Payer) {
  <b class="name">
    {isolated(payer.name)}
    if payer.is_me { " " <Mark icon={icons.user} label="You"/> }
  </b>
  if payer.left_on is some(day) {
    <small>"Left {short_date(day, trip.today)}"</small>
  } else if payer.role is :organizer {
    <small>"Organizer"</small>
  } else if payer.role is :former {
    <small>"No longer on the trip"</small>
  }
}
