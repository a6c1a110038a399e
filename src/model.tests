// Runs generated steps on both the server and a plain model, which calls none of the server's code.
import keys
import server/scenarios
import ./district {
  Site, accept_cart, accept_tablets, add_app, add_cart, add_classroom, add_site, add_student,
  add_tablet, admin, buy, created, held, ids_at, offer_cart, offer_tablets, set_apps, test_keys,
  users_of, with_id, with_server,
}

with scenarios, Keys, keys.KeyChecks = test_keys()

// There are two schools, three rooms, three carts of two slots, three tablets and one app. Each is
// known by its position, and its id is one more. Every room has one student, and needs the app.
type Index = Int where 0 <= it <= 2

const school_of_room = [0, 0, 1]
const room_names: List<Text> = ["LIN-101", "LIN-202", "MAP-101"]

// Each school's license is at that school's position, and then comes the district's.
const districts = 2

type Step =
  | move_cart(cart: Index, room: Index)
  | move_tablet(tablet: Index, cart: Index)
  | fill(cart: Index)
  | lend(tablet: Index, student: Index)
  | purchase(license: Index, seats: Index)

type Steps = List<Step> where it.size <= 12

data Use { student: Int, is_over: Bool = false }
data Tablet { cart: Int, slot: Int, license: Int? = none, uses: List<Use> = [] }
data Model { room_of_cart: List<Int>, tablets: List<Tablet>, purchased: List<Int> }

fn Model.room(self, tablet: Int) -> Int { @room_of_cart[@tablets[tablet].cart] }
fn Model.school(self, tablet: Int) -> Int { school_of_room[@room(tablet)] }
fn Model.assigned(self, license: Int) -> Int { @tablets.count(each => each.license == license) }

fn Model.in_cart(self, cart: Int) -> List<Int> {
  [0, 1, 2].filter(i => @tablets[i].cart == cart).sorted_by(i => @tablets[i].slot)
}

fn Model.fill(edit self, tablet: Int) {
  if @tablets[tablet].license is not none { return }
  for license in [@school(tablet), districts] {
    if @assigned(license) < @purchased[license] {
      @tablets[tablet].license = license
      return
    }
  }
}

fn Model.arrive(edit self, tablet: Int, from_school: Int) {
  (room, school) = (@room(tablet), @school(tablet))
  edit it = @tablets[tablet]
  if school != from_school {
    it.uses.clear()
    if it.license == from_school { it.license = none }
  }

  for edit use in it.uses {
    if use.student != room { use.is_over = true }
  }

  @fill(tablet)
}

// Takes the step in the model and on the server, and expects both to allow it or both to refuse.
fn Model.take_step(edit self, sites: [Site], step: Step) {
  match step {
    :move_cart(cart, room) => {
      (from, to) = (school_of_room[@room_of_cart[cart]], sites[school_of_room[room]])
      id = created(offer_cart(sites[from].technician, cart + 1, to.id))
      expect accept_cart(to.technician, id, room + 1).status() == 200
      @room_of_cart[cart] = room
      for tablet in @in_cart(cart) { @arrive(tablet, from) }
    }
    :move_tablet(tablet, cart) => {
      (from, to) = (@school(tablet), sites[school_of_room[@room_of_cart[cart]]])
      id = created(offer_tablets(sites[from].technician, [tablet + 1], to.id))
      status = accept_tablets(to.technician, id, cart + 1).status()
      inside = @in_cart(cart)
      if inside.size == 2 or inside.has(tablet) {
        expect status == 409 and to.technician.post("/transfers/{id}/decline", "").status() == 204
        return
      }

      expect status == 200
      @tablets[tablet].slot = if inside.any(other => @tablets[other].slot == 1) { 2 } else { 1 }
      @tablets[tablet].cart = cart
      @arrive(tablet, from)
    }
    :fill(cart) => {
      expect admin().post("/carts/{cart + 1}/assign-licenses", "").status() == 200
      for tablet in @in_cart(cart) { @fill(tablet) }
    }
    :lend(tablet, student) => {
      is_allowed = school_of_room[student] == @school(tablet)
      status = admin().put("/tablets/{tablet + 1}/students/{student + 1}", "").status()
      expect status == if is_allowed { 204 } else { 409 }
      if is_allowed { _ = @tablets[tablet].uses.push_unique(Use { student }) }
    }
    :purchase(license, seats) => {
      is_allowed = seats >= @assigned(license)
      status = admin().patch("/licenses/{license + 1}", with_id("purchased", seats)).status()
      expect status == if is_allowed { 204 } else { 409 }
      if is_allowed { @purchased[license] = seats }
    }
  }
}

fn Model.compare(self, sites: [Site]) {
  for room in 0..3 {
    technician = sites[school_of_room[room]].technician
    shown = technician.get("/classrooms/{room + 1}/readiness")
    here = [0, 1, 2].filter(cart => @room_of_cart[cart] == room).flat_map(cart => @in_cart(cart))
    expect shown.int_at("items.size") == here.size
    for at, i in here {
      tablet = @tablets[i]
      expect shown.int_at("items.{at}.tablet.id") == i + 1
      expect shown.text_at("items.{at}.tablet.name")
        == "{room_names[room]}-C{tablet.cart + 1}-0{tablet.slot}"
      expect shown.json_at("items.{at}.is_ready") == "{tablet.license is not none}"
      expect held(i + 1).first() == tablet.license.map(license => license + 1)
      expect users_of(technician, i + 1) == tablet.uses.map(use => {
        if use.is_over { "S{use.student} (ended)" } else { "S{use.student}" }
      })
    }
  }
}

fn set_up() -> List<Site> {
  (lincoln, app) = (add_site("LIN"), add_app("Math"))
  _ = add_classroom(lincoln, "202")
  maple = add_site("MAP")
  for room in 1..=3 {
    set_apps(room, [app])
    _ = (add_cart(room, 2), add_student(room, "S{room - 1}"))
  }

  _ = (add_tablet(1, "A"), add_tablet(1, "B"), add_tablet(3, "C"))
  _ = (buy(app, :school(lincoln.id), 1), buy(app, :school(maple.id), 1), buy(app, :district, 1))
  [lincoln, maple]
}

test "the server agrees with a plain model of the district" (steps: Steps) {
  set_time_limit(10m)
  with_server(() => {
    sites = set_up()
    var model = Model {
      room_of_cart: [0, 1, 2],
      tablets: [
        Tablet { cart: 0, slot: 1 },
        Tablet { cart: 0, slot: 2 },
        Tablet { cart: 2, slot: 1 },
      ],
      purchased: [1, 1, 1],
    }

    // These give the first moves something to leave behind.
    opening: List<Step> = [:fill(0), :lend(0, 0), :lend(0, 1)]
    for step in opening { model.take_step(sites, step) }
    for step in steps {
      model.take_step(sites, step)
      model.compare(sites)
    }
  })
}
