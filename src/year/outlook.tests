// What the estimate asks of the plan. year.tests has what the plans then do.
import ../audit { TestInspection }
import ../depots { depot, loops, train_for, with_light_inspection }

test "a workshop that's always busy, but has no queue, sends no train in early" {
  heavy = TestInspection { km: none, days: 730, length: 6 }
  trains = List.filled_by(20, train => train_for(heavy, due: 50 + 12 * train))
  world = with_light_inspection(depot([heavy], trains, loops(18), [(0, 2)]), 14)
  expect Outlook(world.fleet()).bookings
    .all(bookings => not bookings.any(booking => booking.is_firm()))
}

test "a visit isn't moved for next year's, which are far behind it" {
  inspection = TestInspection { km: none, days: 281, length: 10 }
  trains = [10, 20, 30].map(due => train_for(inspection, due: due))
  world = depot([inspection], trains, loops(2), [(0, 1)])
  expect Outlook(world.fleet()).bookings.all(own => own[0].day == own[0].visit.due)
}
