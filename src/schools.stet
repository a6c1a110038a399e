// The district's schools.
import error
import json { Json }
import server/db { Tx }
import server/http { Created, SignedIn }
import server/verbs { Verbs }
import ./access
import ./api { Added, Code, Name }

pub fn add_routes(edit router: http.Router<Text>) { router.change("POST /schools", add_school) }

data NewSchool is Json { code: Code, name: Name }

fn add_school(admin: SignedIn<Text>, edit tx: Tx, new: NewSchool) -> Created<Added> {
  added = tx.execute_one<Added>("""
    insert into {access.managed_schools(admin)} (code, name) values ({new.code}, {new.name})
    on conflict (code) do nothing returning id
    """)
  Created(added else fail error.conflict("Another school has that code.", code: "code_taken"))
}
