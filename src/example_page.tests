// Follows the example in README.md, step by step.
import test_tabs { BrowserTab, css, open_tab }
import server/scenarios { becomes_true }
import ./main { play }
import ./scenes/party { skip_days }
import ./scenes/users { join_by_form }

fn add_cost(tab: BrowserTab, title: Str, amount: Str, last_day: Str) {
  tab.click("Add a cost")
  tab.type("What it's for", title)
  tab.type("Amount (USD)", amount)
  tab.type("Last day to cancel", last_day)
  tab.click("Add cost")
}

test "the README's example gives its figures, now and years later" with scenarios, test_tabs {
  set_time_limit(2m)
  years = each(0, 30)
  play(() => {
    skip_days(365 * years)
    (ann, figures) = (open_tab("/"), css(".figures dd"))
    join_by_form(ann, "Ann")
    ann.click("Plan a trip")
    ann.type("Name", "Ski week")
    ann.type("First day", "2999-03-20")
    ann.type("Last day", "2999-03-27")
    ann.click("Create trip")
    add_cost(ann, "Chalet", "900", "2020-01-01")
    add_cost(ann, "Van", "300", "2999-03-04")
    expect ann.is_visible("$1,200.00 in all, with $900.00 locked in")

    ann.click("Invite friends")
    link: Text = "/join/{ann.value("Invitation link").cut_text("/join/").1 else ""}"
    ann.click("Done")
    bo = open_tab(link, browser: "Bo's")
    join_by_form(bo, "Bo")
    expect bo.texts(figures) == ["$600.00", "$450.00"]
    bo.click("Join the trip")

    bo.click("I can't make it")
    expect bo.texts(figures) == ["$450.00"]
    expect bo.texts(css(".next-rise")) == ["That rises to $600.00 on Mar 5, 2999."]
    bo.click("Leave at this price")
    expect bo.texts(figures) == ["$450.00", "No. 1"]
    expect becomes_true(5s, () => ann.texts(figures) == ["$750.00", "$450.00"])

    cy = open_tab(link, browser: "Cy's")
    join_by_form(cy, "Cy")
    expect cy.texts(figures) == ["$600.00", "$450.00"]
    expect cy.is_visible("You'd take over from Bo, who would then owe nothing.")
    cy.click("Ask for this place")
    expect becomes_true(5s, () => ann.is_visible("Requests for a place"))
    ann.click(css(".requests button", text: "Approve"))
    expect becomes_true(5s, () => cy.is_visible("Join the trip"))
    cy.click("Join the trip")

    expect becomes_true(
      5s,
      () => bo.is_visible("You've left this trip, and you owe none of its costs."),
    )
    ann.click("Who pays")
    expect ann.texts(css(".owes")) == ["$600.00", "$600.00"]
    expect ann.texts(css(".plan-line")) == ["Cy is to pay Ann $600.00"]
  })
}
