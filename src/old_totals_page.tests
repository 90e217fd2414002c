// Today's server can't make an old total, so here the page gets the replies that test/old_totals.py
// expects of the real one.
import test_server { TestRequest, TestResponse, text_response }
import test_tabs { css, open_tab }

type OldTrip { has_total: Bool = true }

OldTrip is Server {
  fn handle(edit self, request: TestRequest) -> TestResponse? {
    total = if @has_total { 600_00 } else { 0 }
    plan = if @has_total { "null" } else { "[]" }
    body: Text = match request.path.strip_prefix("/_calls/") else "" {
      "account/my_name" => `"ann"`
      "trips/heading" => """
        \{"id": "ski", "currency": "usd", "zone": "UTC",
        "plan": \{"name": "Ski", "destination": "", "starts": "2027-03-20", "ends": "2027-03-27"},
        "today": "2027-03-03", "organizer_name": "ann", "may_manage": true}
        """
      "shares/payers" => """
        [\{"id": "anns", "name": "ann", "is_me": true, "role": "organizer", "owes": 40000,
        "paid": {total}, "balance": {400_00 - total}, "refunds": 0, "old_total": {total}}]
        """
      "settling/summary" => """
        \{"plan": {plan}, "members": [], "position":
        \{"balance": {400_00 - total}, "to_suppliers": 0, "refunds": [], "to_confirm": 0}}
        """
      "payments/list" => `{"rows": [], "number": 1, "page_count": 1}`
      "shares/by_cost" | "suppliers/list" => "[]"
      "shares/clear_total" => {
        @has_total = not request.body.contains(`"anns"`)
        "null"
      }
      else => return none
    }

    TestResponse { ..text_response(200, body), headers: [("content-type", "application/json")] }
  }
}

test "a notice replaces the plan until the last old total is cleared"
    with test_tabs, Server = OldTrip {} {
  tab = open_tab("/trips/ski/shares")
  expect tab.texts(css(".balance")) == ["Gets $200.00 back"]
  expect tab.texts(css(".old-totals .number")) == ["$600.00"]
  expect tab.has_text(css(".settle-up"), "There's no plan yet.")
  tab.click("Clear ann's total")
  tab.click("Yes, clear it")
  expect not tab.is_visible("Old totals") and tab.is_visible("There's nothing to settle.")
}
