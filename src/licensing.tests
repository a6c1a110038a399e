const lincoln = 1
const maple = 2

fn of_school(id: Int, app_id: Int, school_id: Int) -> License {
  License { id, app_id, owner: :school, school_id }
}

fn of_district(id: Int, app_id: Int) -> License {
  License { id, app_id, owner: :district, school_id: none }
}

fn working(held: [License]) -> Holder { Holder { is_working: true, held } }
fn broken(held: [License]) -> Holder { Holder { is_working: false, held } }

test "the old school's licenses stay behind, and the district's and the device's go along" {
  (old_school, shared) = (of_school(1, 10, lincoln), of_district(2, 20))
  own = License { id: 3, app_id: 30, owner: :device, school_id: none }
  local = of_school(4, 10, maple)
  free: FreeSeats = Map.of_pairs([(old_school, Size(9)), (local, Size(1))])
  expect plan([working([old_school, shared, own])], maple, [10, 30, 40], free) == [
    Plan { kept: [shared, own], released: [old_school], assigned: [local], missing_app_ids: [40] },
  ]
  expect plan([working([old_school])], lincoln, [], free)[0].kept == [old_school]
}

test "the school's seats are used before the district's, until both run out" {
  (shared, local) = (of_district(1, 10), of_school(2, 10, maple))
  plans = plan(List.filled(3, working([])), maple, [10], Map.of_pairs([
    (shared, Size(1)),
    (local, Size(1)),
  ]))
  expect plans.map(each => each.assigned) == [[local], [shared], []]
  expect plans.map(each => each.missing_app_ids) == [[], [], [10]]
}

test "an app that's listed twice takes one seat" {
  shared = of_district(1, 10)
  expect plan([working([])], maple, [10, 10], Map.of_pairs([(shared, Size(5))]))[0].assigned
    == [shared]
}

test "a tablet that isn't working keeps only its own licenses, and is given none" {
  (local, shared) = (of_school(1, 10, maple), of_district(2, 20))
  own = License { id: 3, app_id: 30, owner: :device, school_id: none }
  free: FreeSeats = Map.of_pairs([(local, Size(9)), (shared, Size(9))])
  expect plan([broken([local, shared, own])], maple, [10, 20, 30], free)
    == [Plan { kept: [own], released: [local, shared], assigned: [], missing_app_ids: [10, 20] }]
}

test "the seats that it frees go to working tablets, even earlier ones, if they may be used there" {
  (old_school, shared) = (of_school(1, 10, lincoln), of_district(2, 20))
  tablets = [working([]), working([]), broken([old_school, shared])]
  free: FreeSeats = Map.of_pairs([(old_school, Size(0)), (shared, Size(0))])
  expect plan(tablets, maple, [10, 20], free).map(each => each.assigned) == [[shared], [], []]
  expect plan(tablets, lincoln, [10, 20], free)[0].assigned == [old_school, shared]
}
