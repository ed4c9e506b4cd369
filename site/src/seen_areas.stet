// The form for a joint move follows the plan, so a stand can be split or removed there unnoticed.
// The server is therefore sent each stand's area from when it came into the move, and refuses the
// move if that's out of date.
import ../../share/joint { Areas }
import ../../share/plan { Plan }

// `ids` are the stands that are in the move now.
pub helper remember(plan: Plan, ids: List<Int>) {
  pub var areas: Areas = Map()
  live unnoted = ids.filter(id => not @areas.has(id))

  task note {
    restart on ids, @unnoted

    // A stand that the user takes out is forgotten, but not one that the surveyor removes.
    @areas.retain((id, _) => ids.has(id) or not plan.stands.has(id))
    for id in copy @unnoted { @areas[id] = plan.stands[id].area }
  }

  // For once the user has been told of a change. The areas are then noted afresh, as they now are.
  pub fn forget() { @areas = Map() }
}
