// Which slot a tablet gets, and what it's called there.

pub const max_slots = 100

pub type Slot = Int where 1 <= it <= max_slots

// Returns the empty slots of a cart that has `size` of them, lowest first.
pub fn free_slots(size: Slot, taken: [Slot]) -> List<Slot> {
  claim every slot in result { slot <= size and not taken.has(slot) }
  claim every slot in 1..=size { taken.has(slot) or result.has(slot) }

  // No slot is offered twice.
  claim every i in 0..result.size {
    every j in 0..i { result[j] < result[i] }
  }

  var free = List<Slot>()
  for slot in 1..size + 1 {
    if not taken.has(slot) { free.push(slot) }
  }

  free
}

expect free_slots(5, [4, 1]) == [2, 3, 5]
expect free_slots(1, [1]).is_empty()

// A name is made of places alone, so it can't carry a student's name to another school.
pub fn tablet_name(school: Str, room: Str, cart_id: Int, slot: Slot) -> Text {
  "{school}-{room}-C{cart_id}-{slot.zero_pad(2)}"
}

expect tablet_name("LIN", "204", 12, 7) == "LIN-204-C12-07"
