// A school's classrooms, each with its teacher and what it needs of a tablet.
import error
import json { Json }
import sql { Row }
import server/db { Page, Tx }
import server/http { Created }
import ./access { Manager, User }
import ./api { Added, Code, Paging }
import ./apps { App }
import ./checklist { Needs }
import ./layers { Key }
import ./queries { Routes }
import ./schools

pub fn add_routes(edit router: any Routes of Text) {
  router.get("GET /classrooms", list_classrooms)
  router.change("POST /classrooms", create_classroom)
  router.change("PUT /classrooms/:id/teacher", set_teacher)
  router.get("GET /classrooms/:id/needs", needs)
  router.change("PUT /classrooms/:id/needs", set_needs)
}

pub data Classroom is Json, Row { id: Int, school_id: Int, code: Text, teacher_id: Int? }

pub fn find(user: User, edit tx: Tx, id: Int) -> Classroom {
  tx.find<Classroom>(access.classrooms(user), id) else fail no_such_classroom()
}

fn no_such_classroom() -> error.Error { error.not_found("There's no such classroom.") }

fn list_classrooms(user: User, edit tx: Tx, paging: Paging) -> Page<Classroom> {
  tx.page<Classroom>(access.classrooms(user), "id", paging.page())
}

data NewClassroom is Json { school_id: Int, code: Code }

fn create_classroom(manager: Manager, edit tx: Tx, new: NewClassroom) -> Created<Added> {
  schools.check_managed(manager, edit tx, new.school_id)
  added = tx.execute_one<Added>("""
    insert into {access.managed_classrooms(manager)} (school_id, code)
    values ({new.school_id}, {new.code}) on conflict (school_id, code) do nothing returning id
    """)
  Created(added else fail error.conflict("Another classroom has that code.", code: "code_taken"))
}

data Teaching is Json { teacher_id: Int? }

fn set_teacher(manager: Manager, edit tx: Tx, id: Int, new: Teaching) {
  classroom = find(manager.user, edit tx, id)
  if new.teacher_id is some(teacher_id) {
    teachers =
      access.accounts(manager).where("role = 'teacher' and school_id = {classroom.school_id}")
    _ = tx.one<Int>("select id from {teachers} where id = {teacher_id}")
      else fail error.not_found("This school has no such teacher.")
  }

  tx.must_change(
    "update {access.managed_classrooms(manager)} set teacher_id = {new.teacher_id} where id = {id}"
  )
}

// ## Needs

data OtherNeeds is Row { id: Int, needed_settings: List<Key>, needs_student: Bool }

// Fails with 404 unless the user reaches the classroom.
pub fn needs(user: User, edit tx: Tx, id: Int) -> Needs {
  other = error.found(tx.find<OtherNeeds>(access.classrooms(user), id))
  Needs {
    apps: tx.all<App>("""
      select app.id, app.name
      from {access.needed_apps(user)} join {access.app_catalog()} on app.id = needed_app.app_id
      where classroom_id = {id} order by app.id
      """),
    settings: other.needed_settings,
    student: other.needs_student,
  }
}

type AppIds = List<Int> where it.size <= 200
type SettingKeys = List<Key> where it.size <= 100

// A need that's left out stays as it was.
data NewNeeds { app_ids: AppIds, settings: SettingKeys?, student: Bool? }
NewNeeds is Json { null_is_none = false }

data NeededApp is Row { classroom_id: Int, app_id: Int }

fn set_needs(manager: Manager, edit tx: Tx, id: Int, new: NewNeeds) {
  current = tx.find<OtherNeeds>(access.classrooms(manager.user), id) else fail no_such_classroom()
  apps.check_exist(edit tx, new.app_ids)

  keys = Set.of(new.settings else current.needed_settings).keys()
  tx.must_change("""
    update {access.managed_classrooms(manager)}
    set needed_settings = {keys}::text[], needs_student = {new.student else current.needs_student}
    where id = {id}
    """)

  needed = access.managed_needed_apps(manager)
  tx.execute("delete from {needed} where classroom_id = {id}")
  _ = tx.insert_all(needed, Set.of(new.app_ids)
    .map(app_id => NeededApp { classroom_id: id, app_id }))
}
