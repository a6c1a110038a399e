// Which licenses a tablet may hold.
import json { Json }
import sql { Row }

pub type Owner = district | school | device
pub Owner is Json
pub Owner is Row

// All that one owner has bought of one app. A tablet that holds it takes up one of its seats.
// Only a school's license has a `school_id`.
pub data License is Json, Row { id: Int, app_id: Int, owner: Owner, school_id: Int? }

pub fn License.may_be_at(self, school_id: Int) -> Bool {
  @owner is not :school or @school_id == school_id
}
