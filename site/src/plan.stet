// A trip's name, place and dates, to read and to edit.
import editing { Draft }
import icons { Icon }
import locale
import ../../share/names { isolated }
import ../../src/trip { Plan }
import ./layout { Field }
import ./words { short_date }

// `caption` goes above the trip's name, and `children` below the picture.
pub view Banner(plan: Plan, caption: Text? = none, children: view()) {
  <div class="banner">
    <div class="scenery">
      if caption is some(text) { <span>{text}</span> }
      <h1>{isolated(plan.name)}</h1>
      <WhereAndWhen plan={plan}/>
    </div>
    children()
  </div>
}

pub view WhereAndWhen(plan: Plan) {
  <p class="where-and-when">
    if not plan.destination.is_blank() {
      <span><Icon name={icons.map_pin}/>{isolated(plan.destination)}</span>
    }
    <span>
      <Icon name={icons.calendar}/>
      <span>
        if plan.starts != plan.ends {
          <span class="date">{short_date(plan.starts, plan.ends)}</span>" – "
        }
        <span class="date">{locale.date(plan.ends)}</span>
      </span>
    </span>
  </p>
}

pub view PlanFields(edit plan: Draft<Plan>) {
  <Field label="Name" value={edit @plan.name} placeholder="Ski week" required/>
  <Field label="Where to" value={edit @plan.destination} placeholder="Chamonix, France"/>
  <div class="pair">
    <Field label="First day" type="date" value={edit @plan.starts} required/>
    <Field label="Last day" type="date" value={edit @plan.ends} required/>
  </div>
}
