// The party that's open.
import ./rules/planner { PartyNumber }

pub var number: PartyNumber = 1
pub live party = planner.plan(@number)
