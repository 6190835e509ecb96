// The few kinds of step that every coin is built from.
//
// Plans are only made by the functions here, which replace any that needs no randomness with
// `certain`. So every other plan draws at least once, and a budget of draws can always stop a run.

import ./chance { Chance }

// A plan's parts are shared, and not copied.
pub type Plan = Frozen<Step>

pub type Step = certain(Bool) | source(Text) | known(Chance)

pub fn certain(is_heads: Bool) -> Plan { Frozen.of(Step.certain(is_heads)) }

pub fn source(name: Str) -> Plan { Frozen.of(Step.source(name)) }

pub fn known(chance: Chance) -> Plan {
  if chance.certain_side() is some(side) { certain(side) } else { Frozen.of(Step.known(chance)) }
}
