// How a forest may change. `State.rules` holds every change to these, whichever mutation made it.
// They don't call the mutations' helpers, or a mistake in one would be in the rule too.
import ./forest { Forest }
import ./roles { Role }

// A forest starts out empty, and in its surveyor's own name.
pub fn may_start(new: Forest, user_id: Str, rank: Int) -> Bool {
  rank >= Role.surveyor.rank() and new == Forest { name: new.name, surveyor_id: user_id }
}
