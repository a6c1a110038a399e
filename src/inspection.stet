// What condition a tablet is in.
import json { Json }
import sql { Row }

pub type Condition = working | damaged | missing
pub Condition is Json
pub Condition is Row
