// A trip's costs, in the order in which they lock.
import calls
import icons { Icon }
import time
import extra/data_table
import widgets/dialog
import ../../share/names { isolated }
import ../../src/cost { Cost }
import ../../src/costs { ListedCost }
import ../../src/trips { Heading }
import ./cost_forms { CostDialog }
import ./words { money, short_date, zone_label }

pub view CostList(trip: Heading, listed: List<ListedCost>) {
  live total = listed.sum(row => row.total)
  live locked = listed.filter(row => row.is_locked).sum(row => row.total)
  var is_adding = false

  <section>
    <header>
      <hgroup>
        <h2>"Costs"</h2>
        <p>
          "{money(@total, trip.currency)} in all, with {money(@locked, trip.currency)} locked in"
        </p>
      </hgroup>
      if trip.may_manage {
        <button class="primary" on.click={@is_adding = true}>
          <Icon name={icons.plus}/>"Add a cost"
        </button>
      }
    </header>
    if listed.is_empty() {
      <div class="empty">
        <Icon name={icons.receipt}/>
        <h3>"No costs yet"</h3>
        <p>"The organizer adds each booking here, with the last day that it can be canceled."</p>
      </div>
    } else {
      <CostTable trip={trip} listed={listed}/>
    }
    if @is_adding {
      <CostDialog trip={trip} listed={none} on.close={@is_adding = false}/>
    }
  </section>
}

pub view CostTable(trip: Heading, listed: List<ListedCost>) {
  var edited_id: Text? = none
  live table =
    data_table.table(listed, row => row.cost.id, columns(trip.may_manage), is_paged: false)

  <data_table.Table table={@table} label="Costs">
    view cell(row, field) {
      match field {
        "cost.booking.title" => <CostName trip={trip} row={row}/>
        "cost.booking.last_day" => <LastDay row={row} today={trip.today}/>
        "total" => <span class="cost-total">{money(row.total, trip.currency)}</span>
        "my_share" => <b class="my-share">{money(row.my_share, trip.currency)}</b>
        else => <CostButtons trip_id={trip.id} cost={row.cost} on.open={@edited_id = row.cost.id}/>
      }
    }
  </data_table.Table>
  <small class="muted">
    "A cost locks in when its last day ends, at midnight {zone_label(trip.zone)} time."
  </small>
  if listed.first_where(row => @edited_id == row.cost.id) is some(row) {
    <CostDialog trip={trip} listed={row} on.close={@edited_id = none}/>
  }
}

fn columns(may_manage: Bool) -> List<data_table.Column> {
  var all: List<data_table.Column> = [
    data_table.column("cost.booking.title", "Cost"),
    data_table.column("cost.booking.last_day", "Cancel by"),
    data_table.column("total", "Total"),
    data_table.column("my_share", "Your share"),
  ]
  if may_manage { all.push(data_table.actions_column("Change", width: 110)) }
  all
}

view CostName(trip: Heading, row: ListedCost) {
  <span class="two-lines">
    <b class="cost-title">{isolated(row.cost.booking.title)}</b>
    <small class="cost-split">
      match row.cost.booking.pricing {
        :group => "Shared by {row.payer_count}"
        :per_person => "{money(row.cost.booking.amount.units, trip.currency)} each, for {row.payer_count}"
      }
    </small>
  </span>
}

view LastDay(row: ListedCost, today: time.Date) {
  live days_left = time.days_between(today, row.cost.booking.last_day)

  <span class="cell-row">
    <span class="last-day">{short_date(row.cost.booking.last_day, today)}</span>
    if row.is_locked {
      <span class="badge"><Icon name={icons.lock}/>"Locked in"</span>
    } else if @days_left == 0 {
      <span class="badge danger">"Locks tonight"</span>
    } else {
      <span class="badge" class.warning={@days_left <= 7} class.success={@days_left > 7}>
        "{@days_left.with_noun("day", "days")} left"
      </span>
    }
  </span>
}

view CostButtons(trip_id: Str, cost: Cost, on.open) {
  live decision = calls.deciding_on(cost)

  fn remove() {
    question = "Remove {isolated(cost.booking.title)}?"
    detail = "Do this if it was canceled or refunded. Nobody will owe a share of it, including anyone who has left."
    if await dialog.confirm(question, detail: detail, accept: "Remove", is_destructive: true) {
      await Server.costs.remove(trip_id, @decision.seen)
    }
  }

  <span class="row-buttons">
    <button
      class="ghost icon"
      aria-label="Edit {isolated(cost.booking.title)}"
      on.click={on.open()}
    >
      <Icon name={icons.pencil}/>
    </button>
    <button
      class="ghost icon"
      aria-label="Remove {isolated(cost.booking.title)}"
      on.click={await remove()}
    >
      <Icon name={icons.trash_2}/>
    </button>
  </span>
}
