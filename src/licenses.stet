// Recording what was purchased, and assigning its seats to tablets.
import error
import json { Json }
import sql { Row }
import server/db { Page, Tx }
import server/http { Created }
import ./access { LicenseRow, Manager, User }
import ./api { Added, Paging }
import ./apps
import ./licensing { License, Owner }
import ./queries { Routes }
import ./schools
import ./tablets

pub fn add_routes(edit router: any Routes of Text) {
  router.get("GET /licenses", list_licenses)
  router.get("GET /licenses/:id", find)
  router.change("POST /licenses", create_license)
  router.change("PATCH /licenses/:id", set_purchased)
  router.change("DELETE /licenses/:id", remove_license)
  router.get("GET /tablets/:id/licenses", list_held)
  router.change("PUT /tablets/:id/licenses/:license_id", assign)
  router.change("DELETE /tablets/:id/licenses/:license_id", release)
}

// ## Purchases

fn list_licenses(manager: Manager, edit tx: Tx, paging: Paging) -> Page<LicenseRow> {
  tx.page<LicenseRow>(access.licenses(manager), "id", paging.page())
}

fn find(manager: Manager, edit tx: Tx, id: Int) -> LicenseRow {
  tx.find<LicenseRow>(access.licenses(manager), id)
    else fail error.not_found("There's no such license.")
}

data NewLicense is Json {
  app_id: Int,
  owner: Owner,
  school_id: Int? = none,
  tablet_id: Int? = none,
  purchased: Size,
}

fn create_license(manager: Manager, edit tx: Tx, new: NewLicense) -> Created<Added> {
  error.check(
    (new.owner is :school) == (new.school_id is not none)
      and (new.owner is :device) == (new.tablet_id is not none),
    "A school's license names just a school_id, a device's just a tablet_id, and the district's neither.",
  )
  check_purchased(new.owner, new.purchased)
  apps.check_exist(edit tx, [new.app_id])

  // The insert finds a conflict before it tests the caller's reach, so this has to come first. Or
  // the refusal would say what an owner that's out of reach has bought.
  if new.school_id is some(id) { schools.check_managed(manager, edit tx, id) }
  if new.tablet_id is some(id) { _ = tablets.find(manager.user, edit tx, id) }
  if new.owner is :district { access.check_may_buy_for_district(manager) }

  added = tx.execute_one<Added>("""
    insert into {access.managed_licenses(manager)} (app_id, owner, school_id, tablet_id, purchased)
    values ({new.app_id}, {new.owner}, {new.school_id}, {new.tablet_id}, {new.purchased})
    on conflict do nothing returning id
    """)
    else fail error.conflict("This owner has a license for the app.", code: "license_exists")

  // A device always holds its own license, so any other seat that it had for the app is freed.
  if new.tablet_id is some(tablet_id) {
    seats = access.managed_seats(manager)
    tx.execute("delete from {seats} where tablet_id = {tablet_id} and app_id = {new.app_id}")
    tx.insert(seats, Seat { tablet_id, app_id: new.app_id, license_id: added.id })
  }

  Created(added)
}

fn check_purchased(owner: Owner, purchased: Size) {
  error.check(owner is not :device or purchased == 1, "A device's license has exactly one seat.")
}

fn find_to_change(manager: Manager, edit tx: Tx, id: Int) -> LicenseRow {
  license = find(manager, edit tx, id)
  if license.owner is :district { access.check_may_buy_for_district(manager) }
  license
}

fn check_covers_assigned(license: LicenseRow, purchased: Size) {
  if purchased < license.assigned {
    fail error.conflict("{license.assigned} seats are assigned.", code: "seats_in_use")
  }
}

data Purchased is Json { purchased: Size }

fn set_purchased(manager: Manager, edit tx: Tx, id: Int, new: Purchased) {
  license = find_to_change(manager, edit tx, id)
  check_purchased(license.owner, new.purchased)
  check_covers_assigned(license, new.purchased)
  tx.must_change(
    "update {access.managed_licenses(manager)} set purchased = {new.purchased} where id = {id}"
  )
}

// A device's one seat can't be released, so it goes with its license.
fn remove_license(manager: Manager, edit tx: Tx, id: Int) {
  license = find_to_change(manager, edit tx, id)
  if license.owner is not :device { check_covers_assigned(license, 0) }
  tx.must_change("delete from {access.managed_licenses(manager)} where id = {id}")
}

// ## Seats

pub data Seat is Row { tablet_id: Int, app_id: Int, license_id: Int }

fn held_by(user: User, edit tx: Tx, tablet_id: Int) -> List<License> {
  tx.all<License>(
    "select * from {access.holdings(user)} where tablet_id = {tablet_id} order by app_id"
  )
}

data Held is Json { items: List<License> }

fn list_held(user: User, edit tx: Tx, id: Int) -> Held {
  Held { items: held_by(user, edit tx, tablets.find(user, edit tx, id).id) }
}

fn assign(manager: Manager, edit tx: Tx, id: Int, license_id: Int) {
  tablet = tablets.find(manager.user, edit tx, id)
  stock = find(manager, edit tx, license_id)
  license = stock.license()

  if license.owner is not :device { tablet.check_working() }
  if not license.may_be_at(tablet.school_id) {
    fail error.conflict("That license is another school's.", code: "other_school")
  }

  if held_by(manager.user, edit tx, id).first_where(held => held.app_id == license.app_id)
      is some(held) {
    if held.id == license_id { return }
    fail error.conflict("The tablet has another license for the app.", code: "already_licensed")
  }

  if stock.free() == 0 {
    fail error.conflict("Every seat is assigned.", code: "no_seats")
  }

  tx.insert(access.managed_seats(manager), Seat {
    tablet_id: id,
    app_id: license.app_id,
    license_id,
  })
}

fn release(manager: Manager, edit tx: Tx, id: Int, license_id: Int) {
  held = held_by(manager.user, edit tx, id)
  if error.found(held.first_where(license => license.id == license_id)).owner is :device {
    fail error.conflict("A device keeps its own license.", code: "device_license")
  }

  tx.must_change(
    "delete from {access.managed_seats(manager)} where tablet_id = {id} and license_id = {license_id}"
  )
}
