// Planning a trip, and its name and dates, as people see them on the page.
import calls { Edit }
import test_tabs { css, open_tab }
import time
import server/scenarios
import ./main { play }
import ./organizing
import ./scenes/party { leave_at, locked_party, party_of_three }
import ./scenes/samples { ski_week }
import ./scenes/users { join_by_form, joined }
import ./trip { Plan }
import ./trips

with scenarios

test "someone plans a trip, which is listed for them and for nobody else" with test_tabs {
  play(() => {
    tab = open_tab("/")
    join_by_form(tab, "ann")
    expect tab.is_visible("No trips yet")
    tab.click("Plan a trip")
    tab.type("Name", "Ski week")
    tab.type("First day", "2027-03-20")
    tab.type("Last day", "2027-03-19")
    tab.type("Time zone", "Europe/Paris")
    tab.click("Create trip")
    expect tab.is_visible("A trip can't end before it starts.")
    tab.type("Last day", "2027-03-27")
    tab.click("Create trip")
    tab.visit("/")
    expect tab.texts(css(".trip-card h2")) == ["Ski week"]
    expect tab.is_visible("Mar 20 – Mar 27, 2027")
    expect joined("bo").send(Server.trips.mine()).is_empty()
  })
}

test "on the list, a month and its day stay on one line at any width" with test_tabs {
  play(() => {
    party = locked_party()
    (tab, dates) = (party.bo.open_tab("/"), css(".trip-card .date"))
    expect tab.texts(dates) == ["Mar 20", "Mar 27, 2027", "Mar 5"]
    heights = tab.bounding_boxes(dates).map(box => box.height)
    for width in 160..=420 by 10 {
      tab.resize(width, 800)
      expect tab.bounding_boxes(dates).map(box => box.height) == heights
    }
  })
}

test "a trip that ends in another year shows both years, on each screen with its dates"
    with test_tabs {
  play(() => {
    party = party_of_three()
    leave_at(party, party.cy, 0)
    long = Plan { ..ski_week, ends: time.Date { year: 2028, month: 3, day: 27 } }
    _ = party.ann.send(Server.organizing.change_plan(party.id, Edit.of(ski_week, long)))
    for tab in [
      party.open(party.bo),
      party.bo.open_tab("/"),
      joined("di").open_tab("/join/{party.id}/{party.code}"),
      party.open(party.cy),
    ] {
      expect tab.is_visible("Mar 20, 2027 – Mar 27, 2028")
    }
  })
}

test "a trip over New Year shows both years" with test_tabs {
  play(() => {
    ann = joined("ann")
    starts = time.Date { year: 2027, month: 12, day: 28 }
    ends = time.Date { year: 2028, month: 1, day: 3 }
    _ = ann.send(Server.trips.create(Plan { ..ski_week, starts, ends }, "UTC", :usd))
    expect ann.open_tab("/").is_visible("Dec 28, 2027 – Jan 3, 2028")
  })
}

const months = ["Jan", "Feb", "Mar", "Apr", "May", "Jun", "Jul", "Aug", "Sep", "Oct", "Nov", "Dec"]

// Reads a day such as "Mar 20, 2027", or "Mar 20" in `usual_year`.
fn read_day(text: Str, usual_year: Int) -> time.Date? {
  (month_and_day, year) = text.cut(',')
  month = try months.find(month_and_day[..3]) + 1
  day = try month_and_day[4..].to_int()
  time.Date.parse("{year?.trim() else "{usual_year}"}-{month.zero_pad(2)}-{day.zero_pad(2)}")
}

test "a trip's dates read back as just the days that were planned" with test_tabs {
  starts = time.Date.parse(each("2026-12-31", "2027-01-01", "2027-03-20", "2028-02-29"))
    else panic("it's a date")
  play(() => {
    ann = joined("ann")
    plans = [0, 1, 7, 364, 365, 366, 373, 1461].map(days => {
      Plan { ..ski_week, starts, ends: starts.plus_days(days) else panic("it's a date") }
    })

    for plan in plans { _ = ann.send(Server.trips.create(plan, "UTC", :usd)) }
    shown = ann.open_tab("/").texts(css(".where-and-when > :last-child"))
    expect shown.size == plans.size
    for i, card in ann.send(Server.trips.mine()) {
      // A first day with no year is taken to be in the last day's.
      (first, last) = shown[i].cut_text(" – ")
      ends = read_day(last else first, 0) else panic("the last day has its year")
      expect ends == card.plan.ends and read_day(first, Int(ends.year)) == starts
    }
  })
}
