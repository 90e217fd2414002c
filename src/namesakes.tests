// People who share a name, as the others on their trip see them.
import server/scenarios
import ./account { joined_as }
import ./joining { party_of_three }
import ./leaving { debts }
import ./main { play }

with scenarios

test "a second Cy is told apart from the first" {
  play(() => {
    party = party_of_three()
    party.admit(joined_as("bo2", "cy"))
    expect debts(party) == "ann 30000, bo 30000, cy 30000, cy (2) 30000"
  })
}
