// The steps from a fleet to its plan: estimate the year ahead, make a first draft, improve that by
// search, and check the result against the rules.
import ./board { Board }
import ./draft
import ./fleet { Fleet }
import ./rules { Plan }
import ./search
import ./year/outlook { Outlook }

pub fn plan_for(fleet: Fleet, tries_per_train: Size) -> Plan {
  claim if fleet.is_sound() { Plan.new never failed }

  board = board_for(fleet, tries_per_train)
  Plan(fleet, board.turns(fleet)) catch rule { panic("the planner broke the rule {rule}") }
}

// Each train's tasks and checks, before its empty runs are added.
pub fn board_for(fleet: Fleet, tries_per_train: Size) -> Board {
  claim if fleet.is_sound() { result.is_sound(fleet) }

  outlook = Outlook(fleet)
  search.improve(fleet, outlook, draft.first_draft(fleet, outlook), tries_per_train)
}
