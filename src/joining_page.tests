// Joining by a link, as a guest sees it on the page.
import test_tabs { css, open_tab }
import server/scenarios
import ./main { play }
import ./organizing
import ./scenes/party { locked_party, party_of_three }
import ./scenes/users { join_by_form, joined }

with scenarios

test "a friend follows the link, creates an account, and joins" with test_tabs {
  play(() => {
    party = locked_party()
    bo = party.open(party.bo)
    bo.click("Invite friends")
    path = "/join/{party.id}/{party.code}"
    expect bo.value("Invitation link").starts_with("http")
      and bo.value("Invitation link").ends_with(path)

    di = open_tab(path, browser: "di's phone")
    join_by_form(di, "di")
    expect di.is_visible("Organized by ann · 3 going")
    expect di.texts(css(".figures dd")) == ["$300.00", "$225.00"]
    expect di.texts(css(".my-share")) == ["$225.00", "$75.00"]
    di.click("Join the trip")
    expect di.texts(css(".going .name")) == ["ann", "bo", "cy", "di You"]
    expect not di.is_visible("Add a cost") and not di.is_visible("Edit Van")
  })
}

test "a link that has been replaced says to ask for a new one" with test_tabs {
  play(() => {
    party = party_of_three()
    party.ann.send(Server.organizing.replace_link(party.id))
    tab = joined("di").open_tab("/join/{party.id}/{party.code}")
    expect tab.is_visible("That invitation link doesn't work. Ask your friend for a new one.")
  })
}
