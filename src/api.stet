// What several routes read and send.
import json { Json }
import sql { Row }
import server/owned

pub type Name = Text
  where 1 <= it.char_count() <= 200, it.bytes.any(c => c != ' '), "can't be all spaces"

// A school's or a room's part of a tablet's name. It has no hyphen, since that separates the parts.
pub type Code = Text where is_code(it), "must be 1 to 12 capital letters or digits"

fn is_code(text: Str) -> Bool {
  1 <= text.size <= 12 and text.bytes.all(c => c is 'A'..='Z' | '0'..='9')
}

expect is_code("LIN") and is_code("204B")
expect not is_code(each("", "lin", "A-1", "ABCDEFGHIJKLM"))

pub data Added is Json, Row { id: Int }

// A list's `after` and `limit`, from the query string.
pub type Paging = owned.Wanted<200>
