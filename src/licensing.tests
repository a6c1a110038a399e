const lincoln = 1
const maple = 2

fn of_school(id: Int, app_id: Int, school_id: Int) -> License {
  License { id, app_id, owner: :school, school_id }
}

fn of_district(id: Int, app_id: Int) -> License {
  License { id, app_id, owner: :district, school_id: none }
}

test "the old school's licenses stay behind, and the district's and the device's go along" {
  (old_school, shared) = (of_school(1, 10, lincoln), of_district(2, 20))
  own = License { id: 3, app_id: 30, owner: :device, school_id: none }
  local = of_school(4, 10, maple)
  free: FreeSeats = Map.of_pairs([(old_school, Size(9)), (local, Size(1))])
  expect plan([[old_school, shared, own]], maple, [10, 30, 40], free) == [
    Plan { kept: [shared, own], released: [old_school], assigned: [local], missing_app_ids: [40] },
  ]
  expect plan([[old_school]], lincoln, [], free)[0].kept == [old_school]
}

test "the school's seats are used before the district's, until both run out" {
  (shared, local) = (of_district(1, 10), of_school(2, 10, maple))
  plans = plan([[], [], []], maple, [10], Map.of_pairs([(shared, Size(1)), (local, Size(1))]))
  expect plans.map(each => each.assigned) == [[local], [shared], []]
  expect plans.map(each => each.missing_app_ids) == [[], [], [10]]
}

test "an app that's listed twice takes one seat" {
  shared = of_district(1, 10)
  expect plan([[]], maple, [10, 10], Map.of_pairs([(shared, Size(5))]))[0].assigned == [shared]
}
