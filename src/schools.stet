// The district's schools.
import error
import json { Json }
import server/db { Page, Tx }
import server/http { Created }
import ./access { Admin, Manager, School, User }
import ./api { Added, Code, Name, Paging }
import ./queries { Routes }

pub fn add_routes(edit router: any Routes of Text) {
  router.get("GET /schools", list_schools)
  router.change("POST /schools", create_school)
}

pub fn find(edit tx: Tx, id: Int) -> School {
  tx.find<School>(access.school_directory(), id)
    else fail error.not_found("There's no such school.")
}

// Fails with 404 unless it's the manager's own school, or the manager is an admin.
pub fn check_managed(manager: Manager, edit tx: Tx, id: Int) {
  _ = error.found(tx.one<Int>("select id from {access.managed_schools(manager)} where id = {id}"))
}

fn list_schools(_: User, edit tx: Tx, paging: Paging) -> Page<School> {
  tx.page<School>(access.school_directory(), "id", paging.page())
}

data NewSchool is Json { code: Code, name: Name }

fn create_school(admin: Admin, edit tx: Tx, new: NewSchool) -> Created<Added> {
  added = tx.execute_one<Added>("""
    insert into {access.managed_schools(admin.manager)} (code, name) values ({new.code}, {new.name})
    on conflict (code) do nothing returning id
    """)
  Created(added else fail error.conflict("Another school has that code.", code: "code_taken"))
}
