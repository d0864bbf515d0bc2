// Everything that the page keeps.
import json { Json }
import ./moves { Move }
import ./race { Race }
import ./scenario { Scenario }

pub data Desk { race: Race, scenario: Scenario = Scenario {} }

Desk is Json

// Every slider and every drag comes through here. `start` is the scenario as the gesture began.
pub fn Desk.slide(edit self, start: Scenario, move: Move) {
  // Only the working scenario changes, so the counted votes and the estimates never do.
  claim identical(self, Desk { ..old self, scenario: @scenario })

  @scenario = moves.after(@race, start, move)
}
