// The district's catalog of apps.
import error
import json { Json }
import sql { Row }
import server/db { Page, Tx }
import server/http { Created }
import ./access { Admin, User }
import ./api { Added, Name, Paging }
import ./queries { Routes }

pub fn add_routes(edit router: any Routes of Text) {
  router.get("GET /apps", list_apps)
  router.change("POST /apps", create_app)
}

pub data App is Json, Row { id: Int, name: Text }

fn list_apps(_: User, edit tx: Tx, paging: Paging) -> Page<App> {
  tx.page<App>(access.app_catalog(), "id", paging.page())
}

data NewApp is Json { name: Name }

fn create_app(admin: Admin, edit tx: Tx, new: NewApp) -> Created<Added> {
  added = tx.execute_one<Added>("""
    insert into {access.managed_apps(admin)} (name) values ({new.name})
    on conflict do nothing returning id
    """)
  Created(added else fail error.conflict("Another app has that name.", code: "name_taken"))
}

// Fails with 404 unless each of these is in the catalog.
pub fn check_exist(edit tx: Tx, ids: [Int]) {
  known = tx.all<Int>("select id from {access.app_catalog()} where id = any({ids})")
  if not ids.all(id => known.has(id)) { fail error.not_found("There's no such app.") }
}
