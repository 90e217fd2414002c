import server/scenarios
import ./account { joined_as }
import ./joining { Party, party_of_three, skip_days }
import ./leaving { debts, leave_at }
import ./main { play }

with scenarios

// The chalet is locked in, and Bo has left at $300.
pub fn party_without_bo() -> Party {
  party = party_of_three()
  skip_days(2)
  leave_at(party, party.bo, 300_00)
  party
}

const bo_is_held = "ann 45000, cy 45000, bo 30000"

test "a leaver can't release themselves with a second account" {
  play(() => {
    (party, second) = (party_without_bo(), joined_as("bo2", "Robert"))
    _ = second.post_call(party.joining_call(second))
    expect debts(party) == bo_is_held
  })
}
