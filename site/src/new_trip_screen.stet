// The form that starts a trip.
import editing { Draft }
import locale
import router
import text_search
import widgets/combobox
import ../../src/trip { Currency, Plan }
import ../../src/trips
import ./layout { Shell }
import ./plan { PlanFields }
import ./words { zone_label }

view NewTrip() at "/new" in Shell {
  live zones = await Server.trips.time_zones()
  var plan = Draft<Plan>.blank()

  <title>"Plan a trip"</title>
  <main class="flow narrow">
    <hgroup>
      <h1>"Plan a trip"</h1>
      <p>"You'll be its organizer, who enters the costs."</p>
    </hgroup>
    <form
      class="card"
      edits={edit @plan}
      key={1}
      on.submit={
        id = await Server.trips.create(form)
        router.push("/trips/{id}")
      }
    >
      <PlanFields plan={edit @plan}/>
      <div class="pair">
        <label>
          "Currency"
          <select name="currency">
            for currency in Currency.all { <option value={currency.name}>{currency.label}</option> }
          </select>
        </label>
        <ZoneField zones={@zones}/>
      </div>
      <small class="muted">
        "A last day to cancel ends at midnight in this time zone. The zone and the currency can't be changed later."
      </small>
      <footer>
        <button type="button" on.click={router.push("/")}>"Cancel"</button>
        <button class="primary">"Create trip"</button>
      </footer>
    </form>
  </main>
}

view ZoneField(zones: [Text]) {
  var search = ""
  live options = zones.map(zone_option).filter(zone => text_search.contains(zone.label, @search))

  <div>
    <label>
      "Time zone"
      <combobox.SearchableSelect
        name="zone"
        options={@options}
        initial={zone_option(locale.zone_name() else "UTC")}
        on.search={@search = value}
        required
      />
    </label>
  </div>
}

fn zone_option(name: Text) -> combobox.Option {
  combobox.Option { value: name, label: zone_label(name) }
}
