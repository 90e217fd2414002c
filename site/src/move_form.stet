// The form in which the organizer moves a trip to new dates.
import icons { Icon }
import locale
import time
import widgets/toasts
import ../../share/names { isolated }
import ../../src/moving { NewDates }
import ../../src/trips { Heading }
import ./layout { Field }
import ./words { date_range, move_text, short_date }

pub view MoveForm(trip: Heading) {
  var starts: time.Date? = none

  fn move() {
    day = @starts else return
    await Server.moving.move(trip.id, day)
    @starts = none
    toasts.show("The trip now starts on {locale.date(day)}", kind: :success)
  }

  <form class="card move" on.submit={await move()}>
    <hgroup>
      <h2>"Move the trip"</h2>
      <p>"Its end moves with it, and so does the last day of each cost that isn't locked in."</p>
    </hgroup>
    <Field label="New first day" type="date" value={edit @starts} required/>
    match @starts {
      some(day) => <Outcome trip={trip} starts={day}/>
      none => <MoveButton disabled/>
    }
  </form>
}

view Outcome(trip: Heading, starts: time.Date) {
  live preview = Server.moving.preview(trip.id, starts)

  <div class="stack" role="status">
    match @preview {
      none => if @preview.failure is some(error) { <p class="alert danger">{error.message}</p> }
      some(:refused(reason)) => <p class="alert warning">{reason}</p>
      some(:allowed(dates)) if dates.days == 0 => <p>"The trip already starts on that day."</p>
      some(:allowed(dates)) => <DateList trip={trip} dates={dates}/>
    }
  </div>
  <MoveButton disabled={@preview is not some(:allowed(_))}/>
}

view MoveButton(...button) {<button ...>"Move to these dates"</button>}

view DateList(trip: Heading, dates: NewDates) {
  <p>
    <b>{date_range(dates.plan.starts, dates.plan.ends)}</b>
    ", {move_text(dates.days)}"
  </p>
  <ul class="list">
    for cost in dates.costs {
      <li>
        <div>
          {isolated(cost.title)}
          <small>
            if cost.stays { "Stays at " } else { "Cancel by " }
            {short_date(cost.last_day, trip.today)}
          </small>
        </div>
        if cost.stays {
          <span class="badge end"><Icon name={icons.lock}/>"Locked in"</span>
        }
      </li>
    }
  </ul>
}
