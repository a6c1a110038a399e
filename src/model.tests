// Runs generated steps on both the server and a plain model, which calls none of the server's code.
import json { Json }
import keys
import server/scenarios { Reply, TestClient }
import ./district {
  Buyer, Site, add_app, add_cart, add_classroom, add_site, add_student, add_tablet, admin, buy,
  check_in, configure, created, effective, held, ids_at, mark, offer_cart, offer_tablets, purchase,
  refusal, post_tablet, test_keys, users_of, with_id, with_server,
}

with scenarios, Keys, keys.KeyChecks = test_keys()

// ## The district

// There are three each of rooms, carts, apps, students and settings, so that steps often overlap.
pub type Id = Int where 1 <= it <= 3
pub type Ids = List<Id> where it.size <= 3
const ids = [1, 2, 3]

pub type School = Int where 1 <= it <= 2
const cart_size = 3

// One of the four tablets, or of the pending offers, by its position.
pub type Which = Int where 0 <= it <= 3
pub type Several = List<Which> where it.size <= 3

table school_of(room: Int) -> School {
  1..=2 => 1
  else  => 2
}

table name_of(room: Int) -> Str {
  1    => "LIN-101"
  2    => "LIN-202"
  else => "MAP-101"
}

// Every app has a license for each school, whose id is the owner's, and one for the district.
const the_district = 3

fn shared_license(app: Int, owner: Int) -> Int { (app - 1) * 3 + owner }

data License { buyer: Buyer, purchased: Int }

// It's the number of the step that ended it.
data Assignment { student: Int, ended_in: Int? = none }
data Room { apps: Set<Int> = Set(), keys: Set<Int> = Set(), needs_student: Bool = false }

// A layer of settings, and whose it is.
pub type Layer = district | school(School) | classroom(Id) | local(Which) | device(Which)

pub type State = working | damaged | missing

// All that's left of a missing tablet's place. Its cart and slot are 0.
data LastSeen { school: School, name: Text }

data Tablet {
  id: Int,
  cart: Int,
  slot: Int,
  state: State = :working,
  last_seen: LastSeen? = none,
  seats: Map<Int, Int> = Map(),        // Its license for each app
  assignments: List<Assignment> = [],  // Those since it came to its school
  sealed: List<Assignment> = [],
}

data Offer { id: Int, from: Int, to: Int, cart: Int?, tablets: List<Int> }

data Model {
  sites: List<Site>,
  rooms: Map<Int, Room> = Map(),
  room_of_cart: Map<Int, Id> = Map(),
  room_of_student: Map<Int, Int> = Map(),
  id_of_student: Map<Int, Int> = Map(),
  licenses: Map<Int, License> = Map(),
  tablets: List<Tablet> = [],
  offers: List<Offer> = [],
  outcomes: Map<Int, Map<Int, Text>> = Map(),  // By accepted transfer, and then by tablet's id
  keys_in: Map<Layer, Set<Int>> = Map(),       // Each setting's value is the path of its layer.
  steps_taken: Int = 0,
}

fn Assignment.is_over(self) -> Bool { @ended_in is not none }

fn Assignment.end(edit self, step: Int) {
  if not @is_over() { @ended_in = step }
}

fn Model.technician(self, school: Int) -> TestClient { @sites[school - 1].technician }
fn Model.room(self, tablet: Which) -> Id { @room_of_cart[@tablets[tablet].cart] }
fn Model.is_working(self, tablet: Which) -> Bool { @tablets[tablet].state is :working }
fn Model.is_missing(self, tablet: Which) -> Bool { @tablets[tablet].state is :missing }
fn Model.keeper(self, tablet: Which) -> TestClient { @technician(@school(tablet)) }
fn Model.path(self, tablet: Which) -> Text { "/tablets/{@tablets[tablet].id}" }

fn Model.school(self, tablet: Which) -> School {
  @tablets[tablet].last_seen?.school else school_of(@room(tablet))
}

fn Model.name(self, tablet: Which) -> Text {
  Tablet { cart, slot, last_seen, .. } = @tablets[tablet]
  if last_seen is some(seen) { seen.name } else { "{name_of(@room(tablet))}-C{cart}-0{slot}" }
}

fn Model.in_order(self, tablets: [Int]) -> List<Int> {
  tablets.sorted_by(i => (@tablets[i].cart, @tablets[i].slot))
}

fn Model.in_cart(self, cart: Int) -> List<Int> {
  @in_order([0, 1, 2, 3].filter(i => @tablets[i].cart == cart))
}

fn Model.empty_slots(self, cart: Int) -> List<Int> {
  ids.filter(slot => not @tablets.any(each => each.cart == cart and each.slot == slot))
}

fn Model.is_offered(self, tablet: Which) -> Bool { @offers.any(each => each.tablets.has(tablet)) }
fn Model.is_cart_offered(self, cart: Int) -> Bool { @offers.any(each => each.cart == cart) }

fn Model.assigned(self, license: Int) -> Int {
  @tablets.count(each => each.seats.values().has(license))
}

fn Model.has_free_seat(self, license: Int) -> Bool {
  @assigned(license) < @licenses[license].purchased
}

fn Model.missing_apps(self, tablet: Which) -> List<Int> {
  ids.filter(app => @rooms[@room(tablet)].apps.has(app) and not @tablets[tablet].seats.has(app))
}

fn Model.held(self, tablet: Which) -> List<Int> {
  ids.filter_map(app => @tablets[tablet].seats.get(app))
}

// ## Steps

// The technician and the teacher are those of the tablet's school.
pub type Marker = admin | technician | teacher

pub type Step =
  | offer_cart(cart: Id, to: School)
  | offer_tablets(tablets: Several, to: School)
  | accept(offer: Which, place: Id)
  | check_in(offer: Which, place: Id, damaged: Several, missing: Several)
  | call_off(offer: Which, by_sender: Bool)
  | move_cart(cart: Id, room: Id)
  | move_tablets(tablets: Several, cart: Id)
  | replace(tablet: Which, cart: Id)
  | mark(tablet: Which, state: State, cart: Id?, by: Marker)
  | fill(cart: Id)
  | trim(cart: Id)
  | purchase(app: Id, owner: Id, seats: Which)
  | buy_for_device(tablet: Which, app: Id)
  | give(tablet: Which, app: Id, owner: Id)
  | take_back(tablet: Which, app: Id)
  | lend(tablet: Which, student: Id)
  | hand_in(tablet: Which, student: Id)
  | move_student(student: Id, room: Id)
  | replace_student(student: Id)
  | configure(layer: Layer, keys: Ids)
  | set_needs(room: Id, apps: Ids, keys: Ids?, student: Bool?)

// Takes the step in the model and on the server, and expects both to allow it or both to refuse.
fn Model.take_step(edit self, step: Step) {
  @steps_taken += 1
  match step {
    :offer_cart(cart, to) => _ = @offer_cart(cart, to)
    :offer_tablets(tablets, to) => _ = @offer_tablets(tablets, to)
    :accept(offer, place) => @accept(offer % @offers.size, place)
    :check_in(offer, place, damaged, missing) =>
      @accept(offer % @offers.size, place, damaged, missing)
    :call_off(offer, by_sender) => @call_off(offer % @offers.size, by_sender)
    :move_cart(cart, room) => if @offer_cart(cart, school_of(room)) {
      @accept(@offers.size - 1, room)
    }
    :move_tablets(tablets, cart) => if @offer_tablets(tablets, school_of(@room_of_cart[cart])) {
      @accept(@offers.size - 1, cart)
    }
    :replace(tablet, cart) => @replace(tablet, cart)
    :mark(tablet, state, cart, by) => @mark(tablet, state, cart, by)
    :fill(cart) => @fill(cart)
    :trim(cart) => @trim(cart)
    :purchase(app, owner, seats) => @purchase(shared_license(app, owner), seats)
    :buy_for_device(tablet, app) => @buy_for_device(tablet, app)
    :give(tablet, app, owner) => @give(tablet, app, owner)
    :take_back(tablet, app) => @take_back(tablet, app)
    :lend(tablet, student) => @lend(tablet, student)
    :hand_in(tablet, student) => @hand_in(tablet, student)
    :move_student(student, room) => @move_student(student, room)
    :replace_student(student) => @replace_student(student)
    :configure(layer, chosen) => @configure(layer, chosen)
    :set_needs(room, apps, chosen, student) => @set_needs(room, apps, chosen, student)
  }
}

// Expects the first refusal whose condition is true, or else success. Returns true for success.
fn succeeds_unless(reply: Reply, refusals: [(Bool, Str)]) -> Bool {
  if refusals.first_where(each => each.0) is some((_, expected)) {
    expect expected == if reply.status() == 409 { refusal(reply) } else { "{reply.status()}" }
    return false
  }

  expect reply.status() is 200 | 201 | 204
  true
}

// ## Transfers

fn Model.offer_cart(edit self, cart: Int, to: Int) -> Bool {
  (from, tablets) = (school_of(@room_of_cart[cart]), @in_cart(cart))
  reply = offer_cart(@technician(from), cart, to)
  is_taken = @is_cart_offered(cart) or tablets.any(i => @is_offered(i))
  if not succeeds_unless(reply, [(is_taken, "409 in_transfer")]) { return false }
  @offers.push(Offer { id: created(reply), from, to, cart, tablets })
  true
}

fn Model.offer_tablets(edit self, chosen: Several, to: Int) -> Bool {
  (from, tablets) = (@school(chosen.first() else 0), [0, 1, 2, 3].filter(i => chosen.has(i)))
  reply = offer_tablets(@technician(from), chosen.map(i => @tablets[i].id), to)
  is_offered = succeeds_unless(reply, [
    (tablets.is_empty(), "400"),
    (tablets.any(i => @school(i) != from), "404"),
    (tablets.any(i => @is_missing(i)), "409 missing"),
    (tablets.any(i => @is_offered(i)), "409 in_transfer"),
  ])
  if is_offered {
    @offers.push(Offer { id: created(reply), from, to, cart: none, tablets })
  }

  is_offered
}

fn Model.call_off(edit self, at: Int, by_sender: Bool) {
  offer = @offers.remove(at)
  (school, verb) = if by_sender { (offer.from, "cancel") } else { (offer.to, "decline") }
  expect @technician(school).post("/transfers/{offer.id}/{verb}", "").status() == 204
}

// `place` is a room for a whole cart, and a cart for loose tablets. The lists count round the
// offer's own tablets, so they name others only if it has none.
fn Model.accept(
  edit self,
  at: Int,
  place: Int,
  nth_damaged: Several = [],
  nth_missing: Several = [],
) {
  offer = copy @offers[at]
  tablets = @in_order(offer.tablets)
  (damaged, missing) = (pick(tablets, nth_damaged), pick(tablets, nth_missing))
  arriving = tablets.filter(i => not missing.has(i))
  field = if offer.cart is none { "cart_id" } else { "classroom_id" }
  reply =
    check_in(@technician(offer.to), offer.id, field, place, @ids_of(damaged), @ids_of(missing))
  is_bad = (damaged + missing).any(i => not tablets.has(i)) or damaged.any(i => missing.has(i))
  slots = @empty_slots(place)
  is_accepted = if offer.cart is none {
    succeeds_unless(reply, [
      (is_bad, "400"),
      (school_of(@room_of_cart[place]) != offer.to, "404"),
      (tablets.any(i => @tablets[i].cart == place), "409 already_there"),
      (@is_cart_offered(place), "409 in_transfer"),
      (slots.size < arriving.size, "409 no_room"),
    ])
  } else {
    succeeds_unless(reply, [(is_bad, "400"), (school_of(place) != offer.to, "404")])
  }

  if not is_accepted { return }
  before = arriving.map(i => @held(i))
  for i in damaged { @stop_working(i, :damaged) }
  for i in missing { @stop_working(i, :missing) }
  if offer.cart is some(cart) {
    @room_of_cart[cart] = place
  } else {
    for n, i in arriving {
      @tablets[i].cart = place
      @tablets[i].slot = slots[n]
    }
  }

  _ = @offers.remove(at)
  @outcomes[offer.id] = Map.of(tablets, i => (@tablets[i].id, outcome_of(@tablets[i].state)))
  expect reply.json_at("keeps_local_settings") == "{offer.from == offer.to}"
  expect reply.json_at("missing_ids") == json.encode(Set.of(@ids_of(missing)).keys().sorted())
  expect reply.int_at("tablets.size") == arriving.size
  for n, i in arriving { @arrive(i, before[n], offer, reply, "tablets.{n}") }
}

fn pick(tablets: [Int], nth: Several) -> List<Int> {
  nth.map(n => if tablets.is_empty() { Int(n) } else { tablets[n % tablets.size] })
}

fn Model.ids_of(self, tablets: [Int]) -> List<Int> { tablets.map(i => @tablets[i].id) }

fn outcome_of(state: State) -> Text {
  if state is :working { "arrived" } else { "{state}" }
}

// Settles a tablet that held `before` in its new place, and expects the reply to say the same at
// `path`.
fn Model.arrive(edit self, tablet: Which, before: [Int], offer: Offer, reply: Reply, path: Str) {
  if offer.from != offer.to {
    for edit each in @tablets[tablet].assignments { each.end(@steps_taken) }
    @tablets[tablet].sealed.append(@tablets[tablet].assignments)
    @tablets[tablet].assignments.clear()
    _ = @keys_in.swap_remove(:local(tablet))
    @tablets[tablet].seats.retain((app, license) => license != shared_license(app, offer.from))
  }

  room = @room(tablet)
  for edit each in @tablets[tablet].assignments {
    if @room_of_student[each.student] != room { each.end(@steps_taken) }
  }

  kept = @held(tablet)
  @license(tablet)

  students = @tablets[tablet].assignments
    .filter(each => not each.is_over())
    .map(each => @id_of_student[each.student])
  expect reply.int_at("{path}.id") == @tablets[tablet].id
  expect reply.text_at("{path}.condition") == "{@tablets[tablet].state}"
  expect reply.json_at("{path}.kept_student_ids") == json.encode(students.sorted())
  expect ids_at(reply, "{path}.licenses.kept") == kept
  expect ids_at(reply, "{path}.licenses.released") == before.filter(id => not kept.has(id))
  expect ids_at(reply, "{path}.licenses.assigned") == @held(tablet).filter(id => not kept.has(id))
  expect reply.json_at("{path}.licenses.missing_app_ids") == json.encode(@missing_apps(tablet))
}

// Registers a new tablet in a cart, and retires an old one.
fn Model.replace(edit self, tablet: Which, cart: Int) {
  if @is_offered(tablet) {
    expect refusal(admin().delete(@path(tablet))) == "409 in_transfer"
    return
  }

  slots = @empty_slots(cart)
  serial = "T{@tablets.map(each => each.id).max() else 0}"
  reply = post_tablet(admin(), cart, serial)
  is_registered = succeeds_unless(reply, [
    (@is_cart_offered(cart), "409 in_transfer"),
    (slots.is_empty(), "409 no_room"),
  ])
  if not is_registered { return }

  expect admin().delete(@path(tablet)).status() == 204
  @licenses.retain((_, license) => license.buyer != :device(@tablets[tablet].id))
  @keys_in.retain((layer, _) => layer != :local(tablet) and layer != :device(tablet))
  for _, edit lines in @outcomes { _ = lines.swap_remove(@tablets[tablet].id) }
  @tablets[tablet] = Tablet { id: created(reply), cart, slot: slots[0] }
}

// ## Conditions

fn Model.stop_working(edit self, tablet: Which, state: State) {
  for app in ids.filter(app => not @owns(tablet, app)) {
    _ = @tablets[tablet].seats.swap_remove(app)
  }

  for edit each in @tablets[tablet].assignments { each.end(@steps_taken) }
  if state is :missing {
    @tablets[tablet].last_seen = LastSeen { school: @school(tablet), name: @name(tablet) }
    @tablets[tablet].cart = 0
    @tablets[tablet].slot = 0
  }

  @tablets[tablet].state = state
}

fn Model.mark(edit self, tablet: Which, state: State, cart: Id?, by: Marker) {
  site = copy @sites[@school(tablet) - 1]
  client = match by {
    :admin => admin()
    :technician => site.technician
    :teacher => site.teacher
  }

  reply = mark(client, @tablets[tablet].id, "{state}", cart)
  is_allowed = succeeds_unless(reply, [
    (by is :teacher and (@is_missing(tablet) or @room(tablet) != site.classroom), "404"),
    (by is :teacher and state is not :damaged, "403"),
    ((@is_missing(tablet) and state is not :missing) != (cart is not none), "400"),
    (state is :missing and @is_offered(tablet), "409 in_transfer"),
    (
      cart is some(id) and school_of(@room_of_cart[id]) != site.id,
      if by is :admin { "409 other_school" } else { "404" },
    ),
    (cart is some(id) and @is_cart_offered(id), "409 in_transfer"),
    (cart is some(id) and @empty_slots(id).is_empty(), "409 no_room"),
  ])
  if not is_allowed or state == @tablets[tablet].state { return }

  if cart is some(id) {
    @tablets[tablet].slot = @empty_slots(id)[0]
    @tablets[tablet].cart = id
    @tablets[tablet].last_seen = none
  }

  if state is not :working { return @stop_working(tablet, state) }
  @tablets[tablet].state = :working
  @license(tablet)
}

// ## Licenses

fn Model.license(edit self, tablet: Which) {
  if not @is_working(tablet) { return }
  for app in @missing_apps(tablet) {
    choices = [shared_license(app, @school(tablet)), shared_license(app, the_district)]
    if choices.first_where(id => @has_free_seat(id)) is some(id) {
      @tablets[tablet].seats[app] = id
    }
  }
}

fn Model.fill(edit self, cart: Int) {
  reply = admin().post("/carts/{cart}/assign-licenses", "")
  for tablet in @in_cart(cart) { @license(tablet) }
  expect reply.status() == 200
  expect reply.int_at("still_missing")
    == @in_cart(cart).filter(i => @is_working(i)).sum(i => @missing_apps(i).size)
}

fn Model.trim(edit self, cart: Int) {
  room = @room_of_cart[cart]
  path = "/carts/{cart}/release-unneeded-licenses"
  expect @technician(school_of(room)).post(path, "").status() == 200
  for tablet in @in_cart(cart) {
    for app in ids.filter(app => not @rooms[room].apps.has(app) and not @owns(tablet, app)) {
      _ = @tablets[tablet].seats.swap_remove(app)
    }
  }
}

fn Model.owns(self, tablet: Which, app: Int) -> Bool {
  @tablets[tablet].seats.get(app) is some(id) and @licenses[id].buyer is :device(_)
}

fn Model.purchase(edit self, license: Int, seats: Int) {
  reply = admin().patch("/licenses/{license}", with_id("purchased", seats))
  if succeeds_unless(reply, [(seats < @assigned(license), "409 seats_in_use")]) {
    @licenses[license].purchased = seats
  }
}

fn Model.buy_for_device(edit self, tablet: Which, app: Int) {
  buyer = Buyer.device(@tablets[tablet].id)
  reply = @keeper(tablet).post("/licenses", purchase(app, buyer, 1))
  if succeeds_unless(reply, [(@owns(tablet, app), "409 license_exists")]) {
    @licenses[created(reply)] = License { buyer, purchased: 1 }
    @tablets[tablet].seats[app] = created(reply)
  }
}

fn Model.give(edit self, tablet: Which, app: Int, owner: Int) {
  (license, current) = (shared_license(app, owner), @tablets[tablet].seats.get(app))
  is_given = succeeds_unless(admin().put("{@path(tablet)}/licenses/{license}", ""), [
    (not @is_working(tablet), "409 not_working"),
    (owner != the_district and owner != @school(tablet), "409 other_school"),
    (current is not none and current != license, "409 already_licensed"),
    (current is none and not @has_free_seat(license), "409 no_seats"),
  ])
  if is_given { @tablets[tablet].seats[app] = license }
}

// A device's own license can't be released, so it's removed.
fn Model.take_back(edit self, tablet: Which, app: Int) {
  license = @tablets[tablet].seats.get(app) else return
  reply = @keeper(tablet).delete("{@path(tablet)}/licenses/{license}")
  if not succeeds_unless(reply, [(@owns(tablet, app), "409 device_license")]) {
    expect @keeper(tablet).delete("/licenses/{license}").status() == 204
    _ = @licenses.swap_remove(license)
  }

  _ = @tablets[tablet].seats.swap_remove(app)
}

// ## Students

fn Model.lend(edit self, tablet: Which, student: Int) {
  reply = admin().put("{@path(tablet)}/students/{@id_of_student[student]}", "")
  is_elsewhere = school_of(@room_of_student[student]) != @school(tablet)
  if succeeds_unless(reply, [
    (not @is_working(tablet), "409 not_working"),
    (is_elsewhere, "409 other_school"),
  ]) {
    _ = @tablets[tablet].assignments.push_unique(Assignment { student })
  }
}

fn Model.hand_in(edit self, tablet: Which, student: Int) {
  reply = @keeper(tablet).delete("{@path(tablet)}/students/{@id_of_student[student]}")
  at = @tablets[tablet].assignments.find(Assignment { student })
  _ = succeeds_unless(reply, [(at is none, "404")])
  if at is some(i) { @tablets[tablet].assignments[i].end(@steps_taken) }
}

fn Model.move_student(edit self, student: Int, room: Int) {
  school = school_of(@room_of_student[student])
  reply = @technician(school)
    .put("/students/{@id_of_student[student]}/classroom", with_id("classroom_id", room))
  if succeeds_unless(reply, [(school_of(room) != school, "404")]) {
    @room_of_student[student] = room
  }
}

fn Model.enroll(edit self, student: Int, room: Int) {
  @room_of_student[student] = room
  @id_of_student[student] = add_student(room, "S{student}")
}

// Removes a student, and adds another of the same name.
fn Model.replace_student(edit self, student: Int) {
  expect admin().delete("/students/{@id_of_student[student]}").status() == 204
  for edit tablet in @tablets {
    tablet.assignments.retain(each => each.student != student)
    tablet.sealed.retain(each => each.student != student)
  }

  @enroll(student, @room_of_student[student])
}

fn Model.lacks_student(self, tablet: Which) -> Bool {
  room = @room(tablet)
  @rooms[room].needs_student
    and @tablets[tablet].assignments.all(
      each => each.is_over() or @room_of_student[each.student] != room
    )
}

// ## Settings and needs

fn Model.layer_path(self, layer: Layer) -> Text {
  match layer {
    :district => "/settings"
    :school(id) => "/schools/{id}/settings"
    :classroom(id) => "/classrooms/{id}/settings"
    :local(tablet) => "{@path(tablet)}/settings/local"
    :device(tablet) => "{@path(tablet)}/settings/device"
  }
}

fn Model.configure(edit self, layer: Layer, chosen: Ids) {
  path = @layer_path(layer)
  configure(path, json.encode(Map.of(chosen, key => ("k{key}", path))))
  @keys_in[layer] = Set.of(chosen)
}

fn Model.setting(self, tablet: Which, key: Int) -> Text? {
  var closest_first: List<Layer> = [:device(tablet), :local(tablet)]
  if not @is_missing(tablet) { closest_first.push(:classroom(@room(tablet))) }
  closest_first.append([:school(@school(tablet)), :district])
  layer = try closest_first.first_where(each => @keys_in.get(each) is some(set) and set.has(key))
  @layer_path(layer)
}

fn Model.missing_keys(self, tablet: Which) -> List<Text> {
  ids
    .filter(key => @rooms[@room(tablet)].keys.has(key) and @setting(tablet, key) is none)
    .map(key => "k{key}")
}

// A none is left out of the request.
data SentNeeds is Json { app_ids: List<Int>, settings: List<Text>?, student: Bool? }

fn key_names(chosen: [Id]) -> List<Text> { chosen.sorted().map(key => "k{key}") }

fn Model.set_needs(edit self, id: Int, apps: [Int], chosen: Ids?, student: Bool?) {
  sent = SentNeeds { app_ids: apps, settings: chosen.map(each => key_names(each)), student }
  expect @technician(school_of(id)).put("/classrooms/{id}/needs", json.encode(sent)).status() == 204

  edit room = @rooms.get_or_insert(id, Room {})
  room.apps = Set.of(apps)
  if chosen is some(listed) { room.keys = Set.of(listed) }
  if student is some(is_needed) { room.needs_student = is_needed }
}

// ## Comparing

data Stock is Json { id: Int, purchased: Int, assigned: Int }

fn Model.compare(self) {
  for room in ids {
    (site, path) = (@sites[school_of(room) - 1], "/classrooms/{room}/readiness")
    shown = site.technician.get(path)

    // A teacher reaches fewer rows, but has to be told the same. Room 2 has no teacher.
    if room == site.classroom { expect site.teacher.get(path).body == shown.body }

    here = ids.filter(cart => @room_of_cart[cart] == room).flat_map(cart => @in_cart(cart))
    expect shown.int_at("items.size") == here.size
    for n, i in here { @compare_readiness(i, shown, "items.{n}") }
  }

  for school in 1..=2 {
    lost = @technician(school).get("/tablets?condition=missing")
    here = [0, 1, 2, 3]
      .filter(i => @is_missing(i) and @school(i) == school)
      .sorted_by(i => @tablets[i].id)
    expect ids_at(lost, "items") == @ids_of(here)
    for n, i in here { expect lost.text_at("items.{n}.name") == @name(i) }
  }

  for i in 0..4 { @compare_tablet(i) }
  @compare_last_students(admin(), tablet => tablet.sealed + tablet.assignments)
  for site in @sites {
    @compare_last_students(site.technician, tablet => tablet.assignments)
  }

  expect json.decode<List<Stock>>(admin().get("/licenses").json_at("items"))
    == @licenses.keys()
      .sorted()
      .map(id => Stock { id, purchased: @licenses[id].purchased, assigned: @assigned(id) })
  expect ids_at(admin().get("/transfers?status=pending"), "items") == @offers.map(each => each.id)
}

fn Model.compare_readiness(self, i: Which, shown: Reply, path: Str) {
  tablet = @tablets[i]
  expect shown.int_at("{path}.tablet.id") == tablet.id
  expect shown.int_at("{path}.tablet.slot") == tablet.slot
  expect shown.text_at("{path}.tablet.name") == @name(i)
  expect shown.text_at("{path}.tablet.condition") == "{tablet.state}"
  expect shown.json_at("{path}.lacks.repair") == "{tablet.state is :damaged}"
  expect ids_at(shown, "{path}.lacks.apps") == @missing_apps(i)
  expect shown.json_at("{path}.lacks.settings") == json.encode(@missing_keys(i))
  expect shown.json_at("{path}.lacks.student") == "{@lacks_student(i)}"
  is_ready = @is_working(i)
    and @missing_apps(i).is_empty()
    and @missing_keys(i).is_empty()
    and not @lacks_student(i)
  expect shown.json_at("{path}.is_ready") == "{is_ready}"
}

fn Model.compare_tablet(self, i: Which) {
  tablet = @tablets[i]
  expect held(tablet.id) == @held(i)
  expect effective(@keeper(i), tablet.id)
    == ids.filter_map(key => @setting(i, key).map(value => "k{key}={value}")).join(" ")
  expect users_of(@keeper(i), tablet.id) == names(tablet.assignments)
  expect users_of(admin(), tablet.id) == names(tablet.sealed + tablet.assignments)
}

data Named is Json { student_id: Int, student_name: Text }
data Listed is Json { id: Int, last_students: List<Named>? = none }

// `history` returns the assignments of a tablet that this manager may know of.
fn Model.compare_last_students(self, manager: TestClient, history: fn(Tablet) -> List<Assignment>) {
  page = manager.get("/tablets")
  for n, shown in json.decode<List<Listed>>(page.json_at("items")) {
    tablet = @tablets.first_where(each => each.id == shown.id) else panic("it was retired")
    if tablet.state is :working {
      expect shown.last_students is none
      continue
    }

    assignments = history(tablet)
    latest = assignments.filter_map(each => each.ended_in).max()
    named = assignments.filter(each => each.ended_in == latest).map(each => Named {
      student_id: @id_of_student[each.student],
      student_name: "S{each.student}",
    })

    expect shown.last_students == named.sorted_by(each => each.student_id)
    expect manager.get("/tablets/{tablet.id}").body == page.json_at("items.{n}")
  }
}

data Line is Json { id: Int, outcome: Text }

fn Model.compare_outcomes(self) {
  for id, lines in @outcomes {
    shown = json.decode<List<Line>>(admin().get("/transfers/{id}").json_at("tablets"))
    expect Map.of(shown, line => (line.id, line.outcome)) == lines
  }
}

fn names(assignments: [Assignment]) -> List<Text> {
  assignments.map(each => if each.is_over() {
    "S{each.student} (ended)"
  } else {
    "S{each.student}"
  })
}

// ## Tests

// Each room starts with a cart and a student. It needs a student, the first setting, and every app
// but the one that has its own id.
fn set_up() -> Model {
  lincoln = add_site("LIN")
  _ = add_classroom(lincoln, "202")
  var model = Model { sites: [lincoln, add_site("MAP")] }
  for app in ids {
    _ = add_app("App {app}")
    for buyer in [Buyer.school(1), :school(2), :district] {
      model.licenses[buy(app, buyer, 1)] = License { buyer, purchased: 1 }
    }
  }

  for room in ids {
    model.set_needs(room, ids.filter(app => app != room), [1], true)
    model.room_of_cart[add_cart(room, cart_size)] = room
    model.enroll(room, room)
  }

  for (cart, slot) in [(1, 1), (1, 2), (2, 1), (3, 1)] {
    model.tablets.push(Tablet { id: add_tablet(cart, "C{cart}S{slot}"), cart, slot })
  }

  // These give the first moves something to leave behind, and something to take along.
  opening: List<Step> = [
    :fill(1),
    :buy_for_device(0, 1),
    :lend(0, 1),
    :lend(0, 2),
    :configure(:local(0), [1]),
    :configure(:device(1), [1]),
  ]
  for step in opening { model.take_step(step) }
  model
}

// Compares the server with the model after each step, and counts the acceptances.
pub fn play(steps: [Step], min_acceptances: Int = 0) {
  with_server(() => {
    var model = set_up()
    for step in steps {
      if model.offers.is_empty()
          and step is :accept(_, _) | :check_in(_, _, _, _) | :call_off(_, _) {
        continue
      }

      model.take_step(step)
      model.compare()
    }

    model.compare_outcomes()
    expect model.outcomes.size >= min_acceptances
  })
}

type Steps = List<Step> where it.size <= 12

test "the server agrees with a plain model of the district" (steps: Steps) {
  set_time_limit(10m)
  play(steps)
}

test "what goes with the tablets is worked out when they're accepted, and not when they're offered" {
  play(
    [
      :offer_tablets([2, 0], 2),
      :give(2, 1, 1),
      :buy_for_device(0, 2),
      :lend(2, 2),
      :configure(:local(2), [1, 2]),
      :set_needs(3, [1, 2, 3], [2], false),
      :purchase(2, 2, 0),
      :fill(3),
      :accept(0, 3),
    ],
    min_acceptances: 1,
  )
}

test "a tablet's readiness turns on its student and its settings, as it moves" {
  play(
    [
      :move_student(1, 2),
      :move_student(1, 1),
      :hand_in(0, 1),
      :move_tablets([0], 2),
      :configure(:local(0), []),
      :configure(:school(1), [1]),
      :move_cart(2, 3),
      :lend(0, 3),
      :configure(:classroom(3), [1]),
    ],
    min_acceptances: 2,
  )
}

test "who last had a tablet turns on moves within and between schools, and on removed students" {
  play(
    [
      :lend(1, 1),
      :move_student(2, 1),
      :move_tablets([0], 2),  // This ends both of its assignments.
      :lend(1, 2),
      :move_student(2, 2),
      :move_cart(1, 2),  // This ends only the first student's.
      :mark(0, :damaged, none, :technician),
      :mark(1, :damaged, none, :technician),
      :replace_student(2),
      :move_tablets([0, 1], 3),
      :replace_student(1),
    ],
    min_acceptances: 3,
  )
}

test "a room's needs are left out, cleared or replaced in every combination" {
  choices: List<Ids?> = [none, [], [2]]
  play([:set_needs(1, [], each(choices), each(none, false, true)), :set_needs(1, [1], none, none)])
}
