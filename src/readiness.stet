// What a teacher sees: which of a classroom's tablets are ready, and what each one lacks.
import json { Json }
import sql { Row }
import server/db { Page, Tx }
import ./access { Holding, User }
import ./api { Paging }
import ./apps { App }
import ./checklist { Equipment, Lacks, Needs }
import ./classrooms
import ./configuration { Inherited }
import ./layers { Key }
import ./queries { Routes }
import ./tablets { Tablet }

pub fn add_routes(edit router: any Routes of Text) {
  router.get("GET /classrooms/:id/readiness", show_readiness)
}

// It has just the keys of a tablet's own settings, since a page of their values could be 100 MB.
data TabletRow is Row { tablet: Tablet, local_keys: List<Key>, device_keys: List<Key> }

data Readiness is Json { tablet: Tablet, is_ready: Bool, lacks: Lacks }

// It's worked out on each request, so it can't be out of date.
fn show_readiness(user: User, edit tx: Tx, id: Int, paging: Paging) -> Page<Readiness> {
  needs = classrooms.needs(user, edit tx, id)
  inherited = configuration.inherited(user, edit tx, id)
  in_classroom: sql.Rows<TabletRow> = """
    select id, serial, name, school_id, cart_id, slot, condition, transfer_id,
      array(select jsonb_object_keys(tablet.local_settings)) as local_keys,
      array(select jsonb_object_keys(tablet.device_settings)) as device_keys
    from {access.tablets(user)}
    where cart_id in (select cart.id from {access.carts(user)} where cart.classroom_id = {id})
    """
  page = tx.page<TabletRow>(in_classroom, "cart_id, slot", paging.page())

  ids = page.items.map(each => each.tablet.id)
  holdings =
    tx.all<Holding>("select * from {access.needed_holdings(user, id)} where tablet_id = any({ids})")

  // A student who has since moved to another classroom doesn't count.
  with_student = tx.all<Int>("""
    select distinct tablet_id
    from {access.open_assignments(user)} join {access.students(user)} on student.id = student_id
    where tablet_id = any({ids}) and student.classroom_id = {id}
    """)

  items = page.items.map(row => assess(row, needs, inherited, holdings, with_student))
  Page { items, next: page.next }
}

spec fn holds_app(holdings: [Holding], tablet_id: Int, app_id: Int) -> Bool {
  any held in holdings {
    held.tablet_id == tablet_id and held.license.app_id == app_id
  }
}

spec fn is_set(key: Key, inherited: Inherited, row: TabletRow) -> Bool {
  inherited.district.value.has(key)
    or inherited.school.value.has(key)
    or inherited.classroom.value.has(key)
    or row.local_keys.has(key)
    or row.device_keys.has(key)
}

// `holdings` and `with_student` are about all of the page's tablets.
fn assess(
  row: TabletRow,
  needs: Needs,
  inherited: Inherited,
  holdings: [Holding],
  with_student: [Int],
) -> Readiness {
  claim result.tablet == row.tablet

  // It's ready exactly when it's working and has everything. What another tablet has never counts.
  claim result.is_ready
    == (row.tablet.condition is :working
      and needs.apps.all(app => holds_app(holdings, row.tablet.id, app.id))
      and needs.settings.all(key => is_set(key, inherited, row))
      and (with_student.has(row.tablet.id) or not needs.student))

  // All that it lacks is listed, and nothing else.
  claim every app: App {
    result.lacks.apps.has(app)
      == (needs.apps.has(app) and not holds_app(holdings, row.tablet.id, app.id))
  }

  claim every key: Key {
    result.lacks.settings.has(key) == (needs.settings.has(key) and not is_set(key, inherited, row))
  }

  claim result.lacks.student == (needs.student and not with_student.has(row.tablet.id))
  claim result.lacks.repair == (row.tablet.condition is :damaged)

  tablet = row.tablet
  keys = inherited.keys() + row.local_keys + row.device_keys
  prove every key: Key { keys.has(key) == is_set(key, inherited, row) }
  verdict = checklist.judge(needs, Equipment {
    condition: tablet.condition,
    app_ids: holdings.filter(held => held.tablet_id == tablet.id).map(held => held.license.app_id),
    settings: Set.of(keys),
    has_student: with_student.has(tablet.id),
  })

  Readiness { tablet, is_ready: verdict.is_ready, lacks: verdict.lacks }
}
