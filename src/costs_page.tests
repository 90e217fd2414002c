// Entering costs, as the organizer does it on the page.
import test_tabs { css }
import server/scenarios
import ./main { play }
import ./scenes/party { planned_by }
import ./scenes/users { joined }

with scenarios

test "the organizer adds, edits and removes a cost" with test_tabs {
  play(() => {
    ann = joined("ann")
    tab = ann.open_tab("/trips/{planned_by(ann)}")
    expect tab.is_visible("No costs yet")
    tab.click("Add a cost")
    tab.click("Add cost")
    expect tab.is_visible("Enter a name of up to 80 characters.")
    tab.type("What it's for", "Chalet")
    tab.type("Amount (USD)", "0")
    tab.type("Last day to cancel", "2027-03-05")
    tab.click("Add cost")
    expect tab.is_visible("Enter an amount from 0.01 to 10,000,000.")
    tab.type("Amount (USD)", "1200.50")
    tab.click("Add cost")
    expect tab.texts(css(".cost-total")) == ["$1,200.50"]

    tab.click("Edit Chalet")
    tab.type("Last day to cancel", "2027-02-28")
    expect tab.has_text(css("dialog"), "That day has passed")
    tab.click("Save")
    expect tab.texts(css("td .badge")) == ["Locked in"]

    tab.click("Edit Chalet")
    expect tab.is_disabled("Last day to cancel")
    tab.type("Amount (USD)", "1300")
    tab.click("Save")
    expect tab.is_visible("This cost is locked in, so you can only rename it or lower it.")
    tab.click("Cancel")
    tab.click("Remove Chalet")
    tab.click("Remove")
    expect tab.is_visible("No costs yet")
  })
}
