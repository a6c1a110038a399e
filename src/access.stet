// Who is calling, and which rows they may reach. A statement takes each table from one of these
// functions, so a handler can't forget the caller's limits. A row that's out of reach gets 404.
import error
import json { Json }
import keys
import sql { Row }
import server/auth
import server/db { Tx }
import server/http { SignedIn }
import server/row_ids
import server/tables
import server/verbs
import ./inspection { Condition, Outcome }
import ./licensing { License, Owner }
import ./placement { Slot }

part access_assignments, access_transfers

// ## Callers

pub type Role = teacher | technician | admin
pub Role is Json
pub Role is Row

// The migration that creates the accounts adds this one, which is an admin.
pub const first_admin_id = 1

data TokenOwner is Row { id: Int }

// The first admin's token is a setting. Every other is stored, as its hash.
pub fn sign_in(request: http.SignInRequest, admin_token: keys.Key) -> auth.SignIn<Text> {
  proof = auth.verify_key("ADMIN_TOKEN", request.bearer(), admin_token) catch e {
    return auth.key_unavailable(e)
  }

  if proof is not none {
    return auth.by_proof_lookup(proof, _ => :found("{first_admin_id}", 0))
  }

  auth.by_hash(request.bearer(), hash => {
    owner = Accounts.whole().find_by_token<TokenOwner>("token_hash", hash) else return :unknown
    :found("{owner.id}", 0)
  })
}

// The part of the district that someone works in.
type Reach = district | school(Int) | own_classrooms(school_id: Int)

// Anyone who is signed in.
pub check User { pub readonly id: Int, reach: Reach }

// An admin, or a technician, who manages one school.
pub check Manager { pub readonly user: User }

pub check Admin { pub readonly manager: Manager }
pub check Technician { pub readonly manager: Manager }

data Position is Row { id: Int, role: Role, school_id: Int? }

fn look_up(edit tx: Tx, by: SignedIn<Text>) -> User {
  id = by.id.to_int() else panic("sign_in returns an account's id")
  position = error.found(tx.find<Position>(Accounts.rows(), id))
  reach: Reach = match (position.role, position.school_id) {
    (:admin, _) => :district
    (:technician, some(school_id)) => :school(school_id)
    (:teacher, some(school_id)) => :own_classrooms(school_id)
    (_, none) => panic("a constraint gives every technician and teacher a school")
  }

  User { id, reach }
}

pub User is verbs.Caller<Text> {
  checks = []
  fn admit(take by: SignedIn<Text>, _: (), edit tx: Tx) -> User { look_up(edit tx, by) }
}

pub Manager is verbs.Caller<Text> {
  checks = ["not a teacher"]

  fn admit(take by: SignedIn<Text>, _: (), edit tx: Tx) -> Manager {
    look_up(edit tx, by).manager() else fail not_for_teachers()
  }
}

// Returns none for a teacher.
pub fn User.manager(self) -> Manager? {
  if @reach is :own_classrooms(_) { none } else { Manager { user: self } }
}

pub fn not_for_teachers() -> error.Error { error.forbidden("A teacher can't do this.") }

pub Admin is verbs.Caller<Text> {
  checks = ["not a teacher", "not a technician"]

  fn admit(take by: SignedIn<Text>, _: (), edit tx: Tx) -> Admin {
    user = look_up(edit tx, by)
    if user.reach is not :district { fail error.forbidden("Only an admin can do this.") }
    Admin { manager: Manager { user } }
  }
}

pub Technician is verbs.Caller<Text> {
  checks = ["not a teacher", "not an admin"]

  fn admit(take by: SignedIn<Text>, _: (), edit tx: Tx) -> Technician {
    user = look_up(edit tx, by)
    if user.reach is not :school(_) { fail error.forbidden("Only a technician can do this.") }
    Technician { manager: Manager { user } }
  }
}

// Returns none for an admin.
fn User.school_id(self) -> Int? {
  match @reach {
    :district => none
    :school(id) | :own_classrooms(id) => id
  }
}

// ## Schools and accounts

pub type Editable<T> = sql.Writable<T, sql.Everyone>

pub type District {}
District is tables.Shared { name = "district" }

pub fn district() -> sql.Rows<District> { District.rows().read_only() }

pub fn managed_district(_: Admin) -> Editable<District> { District.rows() }

pub type Schools {}

Schools is tables.Shared {
  name = "school"
  fixed = ["code"]
}

pub data School is Json, Row { id: Int, code: Text, name: Text }

// Every school is listed, since a technician has to choose where to send tablets.
pub fn school_directory() -> sql.Rows<School> { "select id, code, name from {Schools.rows()}" }

fn schools_in_reach(user: User) -> Editable<Schools> {
  school_id = user.school_id() else return Schools.rows()
  Schools.rows().restrict_to("id = {school_id}")
}

pub fn schools(user: User) -> sql.Rows<Schools> { schools_in_reach(user).read_only() }

pub fn managed_schools(manager: Manager) -> Editable<Schools> { schools_in_reach(manager.user) }

pub type Accounts {}

Accounts is tables.Shared {
  name = "account"
  fixed = ["role", "school_id"]
}

pub fn accounts(manager: Manager) -> sql.Rows<Accounts> {
  school_id = manager.user.school_id() else return Accounts.rows().read_only()
  Accounts.rows().where("school_id = {school_id}").read_only()
}

pub fn managed_accounts(_: Admin) -> Editable<Accounts> { Accounts.rows() }

// ## Apps and classrooms

pub type Apps {}
Apps is tables.Shared { name = "app" }

pub fn app_catalog() -> sql.Rows<Apps> { Apps.rows().read_only() }

// Every school reads the catalog, so no school writes to it.
pub fn managed_apps(_: Admin) -> Editable<Apps> { Apps.rows() }

pub type Classrooms {}

Classrooms is tables.Shared {
  name = "classroom"
  fixed = ["school_id", "code"]
}

// Whoever reaches a classroom reaches what's in it.
fn classrooms_in_reach(user: User) -> Editable<Classrooms> {
  match user.reach {
    :district => Classrooms.rows()
    :school(school_id) => Classrooms.rows().restrict_to("school_id = {school_id}")
    :own_classrooms(school_id) =>
      Classrooms.rows().restrict_to("school_id = {school_id} and teacher_id = {user.id}")
  }
}

pub fn classrooms(user: User) -> sql.Rows<Classrooms> { classrooms_in_reach(user).read_only() }

pub fn managed_classrooms(manager: Manager) -> Editable<Classrooms> {
  classrooms_in_reach(manager.user)
}

pub type NeededApps {}
NeededApps is tables.Shared { name = "needed_app" }

fn needed_apps_in_reach(user: User) -> Editable<NeededApps> {
  NeededApps.rows().restrict_to("classroom_id in (select id from {classrooms(user)})")
}

pub fn needed_apps(user: User) -> sql.Rows<NeededApps> { needed_apps_in_reach(user).read_only() }

pub fn managed_needed_apps(manager: Manager) -> Editable<NeededApps> {
  needed_apps_in_reach(manager.user)
}

// ## Carts and tablets

pub type Carts {}
Carts is tables.Shared { name = "cart" }

fn carts_in_reach(user: User) -> Editable<Carts> {
  Carts.rows().restrict_to("classroom_id in (select id from {classrooms(user)})")
}

pub fn carts(user: User) -> sql.Rows<Carts> { carts_in_reach(user).read_only() }

pub fn managed_carts(manager: Manager) -> Editable<Carts> { carts_in_reach(manager.user) }

pub type Tablets {}

Tablets is tables.Shared {
  name = "tablet"
  fixed = ["serial"]
}

// So that a reply which names a tablet isn't repeated once it has been retired.
pub Tablets is row_ids.Table {
  Key = Int
  fn column() -> row_ids.Column { Tablets.whole().ids_in("id") }
}

// A missing tablet is at a school but in no classroom, so no teacher reaches it.
fn tablets_in_reach(user: User) -> Editable<Tablets> {
  match user.reach {
    :district => Tablets.rows()
    :school(school_id) => Tablets.rows().restrict_to("school_id = {school_id}")
    :own_classrooms(_) => Tablets.rows().restrict_to("cart_id in (select id from {carts(user)})")
  }
}

pub fn tablets(user: User) -> sql.Rows<Tablets> { tablets_in_reach(user).read_only() }

pub fn managed_tablets(manager: Manager) -> Editable<Tablets> { tablets_in_reach(manager.user) }

// It mustn't test the tablets' school_id, or Postgres may read them by that index and not by
// one_per_slot. The loser of a race for a slot would then be refused, and not run again.
pub fn taken_slots(user: User, cart_id: Int) -> sql.Statement<Slot> {
  """
    select slot from {Tablets.rows()}
    where slot is not null and cart_id in (select cart.id from {carts(user)} where cart.id = {cart_id})
    """
}

// This is the only change that a teacher may make to a tablet's row.
pub fn mark_damaged(user: User, id: Int) -> sql.Statement {
  "update {tablets_in_reach(user)} set condition = 'damaged' where id = {id}"
}

// A tablet that goes missing keeps its school and its name, and leaves its cart and any offer.
pub fn mark_missing(lost: Editable<Tablets>) -> sql.Statement {
  "update {lost} set condition = 'missing', cart_id = null, slot = null, transfer_id = null"
}

// ## Licenses

pub type Licenses {}

Licenses is tables.Shared {
  name = "license"
  fixed = ["app_id", "owner", "school_id", "tablet_id"]
}

pub type Seats {}
Seats is tables.Shared { name = "seat" }

pub data LicenseRow is Json, Row {
  id: Int,
  app_id: Int,
  owner: Owner,
  school_id: Int?,
  tablet_id: Int?,
  purchased: Size,
  assigned: Size,
}

pub fn LicenseRow.license(self) -> License {
  License { id: @id, app_id: @app_id, owner: @owner, school_id: @school_id }
}

pub fn LicenseRow.free(self) -> Size {
  Size.of(@purchased - @assigned) else panic("the database keeps seats within what was purchased")
}

// Those that a manager may change, and the district's. `assigned` counts every school's seats.
pub fn licenses(manager: Manager) -> sql.Rows<LicenseRow> {
  var rows = Licenses.rows()
  if manager.user.school_id() is some(id) {
    rows = rows.where(
      "owner = 'district' or school_id = {id} or tablet_id in (select id from {tablets(manager.user)})"
    )
  }

  """
    select id, app_id, owner, school_id, tablet_id, purchased,
      (select count(*) from {Seats.rows()} where seat.license_id = license.id) as assigned
    from {rows}
    """
}

pub fn managed_licenses(manager: Manager) -> Editable<Licenses> {
  school_id = manager.user.school_id() else return Licenses.rows()
  Licenses.rows()
    .restrict_to("school_id = {school_id} or tablet_id in (select id from {tablets(manager.user)})")
}

pub fn check_may_buy_for_district(manager: Manager) {
  if manager.user.reach is not :district {
    fail error.forbidden("Only an admin changes the district's licenses.")
  }
}

pub fn managed_seats(manager: Manager) -> Editable<Seats> {
  Seats.rows().restrict_to("tablet_id in (select id from {tablets(manager.user)})")
}

// It's for a tablet that stops working, which a teacher may report too.
pub fn free_shared_seats(user: User, tablet_id: Int) -> sql.Statement {
  """
    delete from {Seats.rows()}
    where tablet_id in (select tablet.id from {tablets(user)} where tablet.id = {tablet_id})
      and exists (
        select 1 from {Licenses.rows()} where license.id = seat.license_id and license.owner <> 'device')
    """
}

pub data Holding is Row { tablet_id: Int, license: License }

// The licenses on the tablets that a user reaches.
pub fn holdings(user: User) -> sql.Rows<Holding> { holdings_of(tablets(user)) }

// Those that are for the apps which a classroom needs. A tablet may hold any number of others.
pub fn needed_holdings(user: User, classroom_id: Int) -> sql.Rows<Holding> {
  holdings(user).where("""
    app_id in (
      select needed_app.app_id from {needed_apps(user)} where needed_app.classroom_id = {classroom_id})
    """)
}

fn holdings_of(holders: sql.Rows<Tablets>) -> sql.Rows<Holding> {
  """
    select seat.tablet_id, license.id, license.app_id, license.owner, license.school_id
    from {Seats.rows()} join {Licenses.rows()} on license.id = seat.license_id
    where seat.tablet_id in (select id from {holders})
    """
}

// ## Students

pub type Students {}

Students is tables.Shared {
  name = "student"
  fixed = ["school_id"]
}

fn students_in_reach(user: User) -> Editable<Students> {
  Students.rows().restrict_to("classroom_id in (select id from {classrooms(user)})")
}

pub fn students(user: User) -> sql.Rows<Students> { students_in_reach(user).read_only() }

pub fn managed_students(manager: Manager) -> Editable<Students> { students_in_reach(manager.user) }

pub type Assignments {}

Assignments is tables.Shared {
  name = "assignment"
  fixed = ["tablet_id", "student_id", "school_id"]
}

// An admin reaches all of a tablet's past. A school reaches only what it has recorded itself since
// the tablet last arrived.
fn assignments_in_reach(user: User) -> Editable<Assignments> {
  school_id = user.school_id() else return Assignments.rows()
  Assignments.rows().restrict_to(
    "school_id = {school_id} and not is_sealed and tablet_id in (select id from {tablets(user)})"
  )
}

// These two are read-only, so that every start and end gets its time in access_assignments.stet.
pub fn open_assignments(user: User) -> sql.Rows<Assignments> {
  assignments_in_reach(user).where("ended_at is null").read_only()
}

// A teacher sees only who has a tablet now.
fn visible_assignments(user: User) -> sql.Rows<Assignments> {
  if user.reach is :own_classrooms(_) { return open_assignments(user) }
  assignments_in_reach(user).read_only()
}
