// What condition a tablet is in.
import json { Json }
import sql { Row }

pub type Condition = working | damaged | missing
pub Condition is Json
pub Condition is Row

// What became of a tablet in a transfer that was accepted.
pub type Outcome = arrived | damaged | missing
pub Outcome is Json
pub Outcome is Row
