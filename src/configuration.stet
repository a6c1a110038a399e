// Reading and replacing each layer of settings.
import error
import json { AsText, Json }
import sql { Row }
import server/db { Tx }
import server/row
import ./access { Admin, Manager, User }
import ./layers { Key, Layers, Settings }
import ./queries { Routes }

pub fn add_routes(edit router: any Routes of Text) {
  router.get("GET /settings", show_district)
  router.change("PUT /settings", set_district)
  router.get("GET /schools/:id/settings", show_school)
  router.change("PUT /schools/:id/settings", set_school)
  router.get("GET /classrooms/:id/settings", show_classroom)
  router.change("PUT /classrooms/:id/settings", set_classroom)
  router.get("GET /tablets/:id/settings", show_tablet)
  router.change("PUT /tablets/:id/settings/local", set_local)
  router.change("PUT /tablets/:id/settings/device", set_device)
}

data Layer is Json { settings: Settings }
  where settings.size <= 100, "can have at most 100 settings"

fn Layer.stored(self) -> AsText<Settings> { AsText(copy @settings) }

fn found(take stored: AsText<Settings>?) -> Layer { Layer { settings: error.found(stored).value } }

fn show_district(_: User, edit tx: Tx) -> Layer {
  found(tx.one<AsText<Settings>>("select settings from {access.district()}"))
}

fn set_district(admin: Admin, edit tx: Tx, new: Layer) {
  tx.must_change("update {access.managed_district(admin)} set settings = {new.stored()}")
}

fn show_school(user: User, edit tx: Tx, id: Int) -> Layer {
  found(tx.one<AsText<Settings>>("select settings from {access.schools(user)} where id = {id}"))
}

fn set_school(manager: Manager, edit tx: Tx, id: Int, new: Layer) {
  tx.must_change(
    "update {access.managed_schools(manager)} set settings = {new.stored()} where id = {id}"
  )
}

fn show_classroom(user: User, edit tx: Tx, id: Int) -> Layer {
  found(tx.one<AsText<Settings>>("select settings from {access.classrooms(user)} where id = {id}"))
}

fn set_classroom(manager: Manager, edit tx: Tx, id: Int, new: Layer) {
  tx.must_change(
    "update {access.managed_classrooms(manager)} set settings = {new.stored()} where id = {id}"
  )
}

// ## A tablet's settings

// The layers that a classroom's tablets have in common.
pub data Inherited is Row {
  district: AsText<Settings>,
  school: AsText<Settings>,
  classroom: AsText<Settings>,
}

// A tablet's own layers.
data Own is Row { local_settings: AsText<Settings>, device_settings: AsText<Settings> }

// The user has to reach the classroom.
pub fn inherited(user: User, edit tx: Tx, classroom_id: Int) -> Inherited {
  row.required(tx.one<Inherited>("""
    select district.settings as district, school.settings as school, classroom.settings as classroom
    from {access.district()}, {access.schools(user)}, {access.classrooms(user)}
    where classroom.id = {classroom_id} and school.id = classroom.school_id
    """))
}

pub fn Inherited.keys(self) -> List<Key> {
  @district.value.keys() + @school.value.keys() + @classroom.value.keys()
}

fn Inherited.under(self, own: Own) -> Layers {
  Layers {
    district: @district.value,
    school: @school.value,
    classroom: @classroom.value,
    local: own.local_settings.value,
    device: own.device_settings.value,
  }
}

// What a missing tablet inherits, since it's in no classroom. The user has to reach the school.
fn inherited_at_school(user: User, edit tx: Tx, school_id: Int) -> Inherited {
  Inherited {
    district: AsText(show_district(user, edit tx).settings),
    school: AsText(show_school(user, edit tx, school_id).settings),
    classroom: AsText(Settings()),
  }
}

data Placed is Row { school_id: Int, classroom_id: Int?, own: Own }
data TabletSettings is Json { effective: Settings, layers: Layers }

fn show_tablet(user: User, edit tx: Tx, id: Int) -> TabletSettings {
  tablet = error.found(tx.one<Placed>("""
    select tablet.school_id, classroom_id, local_settings, device_settings
    from {access.tablets(user)} left join {access.carts(user)} on cart.id = tablet.cart_id
    where tablet.id = {id}
    """))
  from_place = match tablet.classroom_id {
    some(classroom_id) => inherited(user, edit tx, classroom_id)
    none => inherited_at_school(user, edit tx, tablet.school_id)
  }

  all = from_place.under(tablet.own)
  TabletSettings { effective: all.effective(), layers: all }
}

fn set_local(manager: Manager, edit tx: Tx, id: Int, new: Layer) {
  tx.must_change(
    "update {access.managed_tablets(manager)} set local_settings = {new.stored()} where id = {id}"
  )
}

// Other schools will see these, so no school can write them: they might name a student.
fn set_device(admin: Admin, edit tx: Tx, id: Int, new: Layer) {
  tx.must_change(
    "update {access.managed_tablets(admin.manager)} set device_settings = {new.stored()} where id = {id}"
  )
}
