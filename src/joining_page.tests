// Joining by a link, as a guest sees it on the page.
import test_tabs { css, open_tab }
import server/scenarios
import ./main { play }
import ./scenes/party { locked_party }
import ./scenes/users { join_by_form }

with scenarios

test "a friend follows the link, creates an account, and joins" with test_tabs {
  play(() => {
    party = locked_party()
    bo = party.open(party.bo)
    bo.click("Invite friends")
    path = "/join/{party.id}/{party.code}"
    expect bo.value("Invitation link").starts_with("http")
      and bo.value("Invitation link").ends_with(path)

    di = open_tab(path, browser: "di's phone")
    join_by_form(di, "di")
    expect di.is_visible("Organized by ann · 3 going")
    expect di.texts(css(".figures dd")) == ["$300.00", "$225.00"]
    expect di.texts(css(".my-share")) == ["$225.00", "$75.00"]
    di.click("Join the trip")
    expect di.texts(css(".going .name")) == ["ann", "bo", "cy", "di You"]
    expect not di.is_visible("Add a cost") and not di.is_visible("Edit Van")
  })
}
