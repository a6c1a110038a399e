// What condition a tablet is in, and what the receiver of a transfer finds on checking it in.
import error
import json { Json }
import sql { Row }

pub type Condition = working | damaged | missing
pub Condition is Json
pub Condition is Row

// What became of a tablet in a transfer that was accepted.
pub type Outcome = arrived | damaged | missing
pub Outcome is Json
pub Outcome is Row

// Where a transfer's receiver puts the tablets, and which weren't found working. A whole cart goes
// into a classroom, and loose tablets into a cart.
pub data CheckIn is Json {
  classroom_id: Int? = none,
  cart_id: Int? = none,
  damaged_ids: List<Int> = [],
  missing_ids: List<Int> = [],
}

// `ids` are those of the transfer's tablets.
pub fn CheckIn.check_lists(self, ids: [Int]) {
  claim succeeds
    == (@damaged_ids.all(id => ids.has(id) and not @missing_ids.has(id))
      and @missing_ids.all(id => ids.has(id)))

  if (@damaged_ids + @missing_ids).first_where(id => not ids.has(id)) is some(id) {
    fail error.bad_request("Tablet {id} isn't in this transfer.")
  }

  if ids.first_where(id => @damaged_ids.has(id) and @missing_ids.has(id)) is some(id) {
    fail error.bad_request("Tablet {id} is listed as both damaged and missing.")
  }
}

// Returns a tablet's condition once it's checked in. Leaving one off the lists doesn't repair it.
pub fn CheckIn.condition_of(self, id: Int, before: Condition) -> Condition {
  if @missing_ids.has(id) { :missing } else if @damaged_ids.has(id) { :damaged } else { before }
}
