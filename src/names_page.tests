// Names that could pass for another's, or garble what's beside them, as the page draws them.
import test_tabs { BrowserTab, css }
import server/scenarios
import ./account { joined_as }
import ./leaving { leave_at }
import ./main { play }
import ./suppliers { locked_party, pay_supplier }

with scenarios

// The text, without the invisible pair of characters that sets a name apart from its neighbors.
fn visible(text: Str) -> Text { text.replace("\u{2068}", "").replace("\u{2069}", "") }

fn expect_amounts_at_the_right(tab: BrowserTab) {
  amounts = tab.bounding_boxes(css(".plan-line b"))
  for i, line in tab.bounding_boxes(css(".plan-line > span")) {
    expect (amounts[i].x + amounts[i].width - line.x - line.width).abs() < 1
  }
}

test "names with a direction override or a blank cell are drawn without it" with test_tabs {
  play(() => {
    party = locked_party()
    for i, name in ["\u{202e}ob", "Di\u{202e}", "Cy\u{2800}"] {
      party.admit(joined_as("guest{i}", name))
    }

    pay_supplier(party, "Chalet", "ann", 900)
    tab = party.open(party.ann, "/shares")
    expect tab.texts(css(".plan-line"))
      == ["bo", "cy", "ob", "Di", "Cy (2)"].map(name => Text("{name} is to pay ann $200.00"))
    expect_amounts_at_the_right(tab)
  })
}

test "a Hebrew name stays before the amount that follows it" with test_tabs {
  play(() => {
    party = locked_party()
    party.admit(joined_as("dana", "דנה"))
    pay_supplier(party, "Chalet", "דנה", 900)
    tab = party.open(party.ann, "/shares")
    expect tab.texts(css(".plan-line")).map(visible)
      == ["bo is to pay דנה $300.00", "cy is to pay דנה $300.00"]
    expect_amounts_at_the_right(tab)
  })
}

test "a name can't have the page's own mark for you, or for someone who has left" with test_tabs {
  play(() => {
    party = locked_party()
    party.admit(joined_as("first", "ann (you)"))
    party.admit(joined_as("second", "bo (left)"))
    leave_at(party, party.bo, 180_00)
    tab = party.open(party.ann)
    expect tab.texts(css(".name:has(.badge svg)")) == ["ann You"]
    tab.click("Who pays")
    expect tab.texts(css(".name:has(.badge svg)")) == ["ann You"]
    expect tab.texts(css(".share-grid thead th:has(.badge svg)")) == ["bo Left"]
    expect tab.texts(css(".share-grid thead th:not(:has(.badge))"))
      == ["Cost", "ann", "cy", "ann (you)", "bo (left)"]
  })
}
