// Finds the last day on which each visit can start, if none is to be late.
import ../fleet { Fleet }
import ./capacity { Capacity }
import ./due_visit { DueVisit }

// Works back from the end of the year, so that each visit only makes way for those due after it.
// One that finds no room has none.
pub fn latest_starts(
  fleet: Fleet,
  visits: [DueVisit],
  take capacity: Capacity,
  needs_stand_in: Bool,
) -> List<Size?> {
  book_slots(visits, edit capacity)
  var starts = List<Size?>()
  for visit in reverse visits {
    if visit.slot is not none or not fleet.is_in_year(visit.due) {
      starts.push(visit.slot else visit.due)
      continue
    }

    found = latest_start(visit, capacity, needs_stand_in)
    if found is some(start) { visit.book(edit capacity, start, :start) }
    starts.push(found)
  }

  starts.reversed()
}

// If a stand-in would be had too soon to be worth it, the visit does without.
fn latest_start(visit: DueVisit, capacity: Capacity, needs_stand_in: Bool) -> Size? {
  for start in reverse visit.earliest..=visit.due {
    if needs_stand_in and start < visit.worth_from {
      return latest_start(visit, capacity, needs_stand_in: false)
    }

    if visit.fits(capacity, start, :start, needs_stand_in) { return start }
  }

  none
}

pub fn book_slots(visits: [DueVisit], edit capacity: Capacity) {
  for visit in visits {
    if visit.slot is some(start) { visit.book(edit capacity, start, :start) }
  }
}
