// Long random walks through model.tests. The lists of steps that Stet generates are short, and
// seldom accept an offer after several other changes, so these favor that.
import keys
import random { Rng }
import server/scenarios
import ./district { test_keys }
import ./model { Id, Ids, Layer, Marker, School, Several, State, Step, Which, play }

with scenarios, Keys, keys.KeyChecks = test_keys()

fn id(edit rng: Rng) -> Id { rng.between(1, 3) }
fn which(edit rng: Rng) -> Which { rng.between(0, 3) }
fn school(edit rng: Rng) -> School { rng.between(1, 2) }
fn some_ids(edit rng: Rng) -> Ids { List.filled_by(rng.between(0, 3), _ => id(edit rng)) }
fn several(edit rng: Rng) -> Several { List.filled_by(rng.between(1, 3), _ => which(edit rng)) }

fn layer(edit rng: Rng) -> Layer {
  match rng.below(6) {
    0 => :district
    1 => :school(school(edit rng))
    2 => :classroom(id(edit rng))
    3 => :device(which(edit rng))
    else => :local(which(edit rng))
  }
}

// Returns a step that isn't part of a transfer.
fn change(edit rng: Rng) -> Step {
  match rng.below(16) {
    0 => :fill(id(edit rng))
    1 => :trim(id(edit rng))
    2 => :purchase(id(edit rng), id(edit rng), which(edit rng))
    3 => :buy_for_device(which(edit rng), id(edit rng))
    4 => :give(which(edit rng), id(edit rng), id(edit rng))
    5 | 6 => :take_back(which(edit rng), id(edit rng))
    7..=9 => :lend(which(edit rng), id(edit rng))
    10 => :hand_in(which(edit rng), id(edit rng))
    11 => :move_student(id(edit rng), id(edit rng))
    12 => :set_needs(id(edit rng), some_ids(edit rng), some_ids(edit rng), rng.chance(0.5))
    13 => :replace(which(edit rng), id(edit rng))
    else => :configure(layer(edit rng), some_ids(edit rng))
  }
}

// Makes two offers, changes a few things, and then tries each room or cart for them. What's left is
// called off, since it would keep its tablets out of later offers.
fn round(edit rng: Rng) -> List<Step> {
  var steps: List<Step> = [
    :offer_tablets(several(edit rng), school(edit rng)),
    :offer_cart(id(edit rng), school(edit rng)),
  ]

  for _ in 0..5 { steps.push(change(edit rng)) }
  first = rng.below(3)
  for i in first..first + 5 { steps.push(:accept(which(edit rng), 1 + i % 3)) }
  for _ in 0..2 { steps.push(:call_off(0, rng.chance(0.5))) }
  steps
}

fn mark(edit rng: Rng) -> Step {
  cart: Id? = if rng.chance(0.2) { id(edit rng) } else { none }
  :mark(which(edit rng), State.all[rng.below(3)], cart, Marker.all[rng.below(3)])
}

fn at_most_one(edit rng: Rng) -> Several {
  if rng.chance(0.5) { [which(edit rng)] } else { [] }
}

// A round in which tablets break and go missing. It ends with a search for each at both schools,
// or else none would be left to offer.
fn rough_round(edit rng: Rng) -> List<Step> {
  var steps = List<Step>()
  for step in round(edit rng) {
    if step is :accept(offer, place) {
      steps.push(:check_in(offer, place, at_most_one(edit rng), at_most_one(edit rng)))
    } else {
      steps.push(step)
      if rng.chance(0.4) { steps.push(mark(edit rng)) }
    }
  }

  for tablet in 0..4 {
    state: State = if rng.chance(0.8) { :working } else { :damaged }
    for cart in [rng.between(1, 2), 3] { steps.push(:mark(tablet, state, cart, :admin)) }
  }

  steps
}

// A walk takes about ten seconds.
const seeds = 16

type Seed = Int where 0 <= it < seeds

// Leaves the settings or the student out of some of a walk's needs. It has a generator of its own,
// since one more draw from the walk's changes every later step, and may cost it acceptances.
fn leave_out_needs(take steps: List<Step>, seed: Seed) -> List<Step> {
  var rng = random.new(seeds + seed)
  for edit step in steps {
    if edit step is :set_needs(_, _, settings, student) {
      if rng.chance(0.3) { settings = none }
      if rng.chance(0.3) { student = none }
    }
  }

  steps
}

test "the server agrees with the model over a long summer" (seed: Seed) {
  set_time_limit(10m)
  var rng = random.new(seed), steps = List<Step>()
  for _ in 0..12 { steps.append(round(edit rng)) }

  // A walk that's refused at every turn would show nothing.
  play(leave_out_needs(steps, seed), min_acceptances: 6)
}

test "the server agrees with the model over a summer of damaged and missing tablets" (seed: Seed) {
  set_time_limit(10m)
  var rng = random.new(seed), steps = List<Step>()
  for n in 0..10 {
    steps.append(rough_round(edit rng))
    if n % 2 == 1 { steps.push(:replace_student(1 + n % 3)) }
  }

  play(leave_out_needs(steps, seed), min_acceptances: 4)
}
