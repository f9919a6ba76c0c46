// Divides the inspections into groups, whose visits get their dates together.
import ../fleet { Fleet, InspectionId, lookahead_days }
import ./workload { Workload }

// An inspection is rare if trains work for more days than this between visits.
const rare_cycle = 120.0

// `cycle` is the days between visits, for the rarest of its `inspections`.
pub data Group { inspections: List<InspectionId>, cycle: F64 }

pub fn Group.is_rare(self) -> Bool { @cycle > rare_cycle }

// The rare inspections make one group. Each of the others has its own, after those that come round
// less often. The most frequent have none, since the plan's own days show them in full.
pub fn all_in(fleet: Fleet, workload: Workload) -> List<Group> {
  cycles = fleet.inspections.map(inspection => workload.shortest_cycle(inspection))
  ids = List.filled_by(cycles.size, id => InspectionId(id)).sorted_by(id => -cycles[id])
  var groups = List<Group>()
  for inspections in ids.chunks_by(id => if cycles[id] > rare_cycle { -1 } else { id }) {
    cycle = cycles[inspections[0]]
    if cycle > F64(lookahead_days) { groups.push(Group { inspections, cycle }) }
  }

  groups
}
