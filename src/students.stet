// A school's students, and the tablets that they're assigned. Several may share one.
import error
import json { Json }
import sql { Row }
import server/db { Page, Tx }
import server/http { Created }
import server/row
import ./access { Assignment, Manager, User }
import ./api { Added, Name, Paging }
import ./classrooms
import ./queries { Routes }
import ./tablets

pub fn add_routes(edit router: any Routes of Text) {
  router.get("GET /students", list_students)
  router.change("POST /students", create_student)
  router.change("PUT /students/:id/classroom", move_student)
  router.change("DELETE /students/:id", remove_student)
  router.get("GET /tablets/:id/students", list_assignments)
  router.change("PUT /tablets/:id/students/:student_id", assign)
  router.change("DELETE /tablets/:id/students/:student_id", unassign)
}

// ## The roster

data Student is Json, Row { id: Int, name: Text, school_id: Int, classroom_id: Int }

fn find(user: User, edit tx: Tx, id: Int) -> Student {
  tx.find<Student>(access.students(user), id) else fail error.not_found("There's no such student.")
}

data Filter is http.Query { classroom_id: Int? = none }

fn list_students(user: User, edit tx: Tx, filter: Filter, paging: Paging) -> Page<Student> {
  var rows = access.students(user)
  if filter.classroom_id is some(id) { rows = rows.where("classroom_id = {id}") }
  tx.page<Student>(rows, "id", paging.page())
}

data NewStudent is Json { name: Name, classroom_id: Int }

fn create_student(manager: Manager, edit tx: Tx, new: NewStudent) -> Created<Added> {
  classroom = classrooms.find(manager.user, edit tx, new.classroom_id)
  Created(row.required(tx.execute_one<Added>("""
    insert into {access.managed_students(manager)} (name, school_id, classroom_id)
    values ({new.name}, {classroom.school_id}, {classroom.id}) returning id
    """)))
}

data Enrollment is Json { classroom_id: Int }

// The student keeps their tablets, so that those can follow them to the new classroom.
fn move_student(manager: Manager, edit tx: Tx, id: Int, new: Enrollment) {
  student = find(manager.user, edit tx, id)
  classroom = classrooms.find(manager.user, edit tx, new.classroom_id)
  check_same_school(student, classroom.school_id)
  tx.save(access.managed_students(manager), student, Student {
    ..student,
    classroom_id: classroom.id,
  })
}

// This also erases the record of which tablets they used.
fn remove_student(manager: Manager, edit tx: Tx, id: Int) {
  tx.must_change("delete from {access.managed_students(manager)} where id = {id}")
}

fn check_same_school(student: Student, school_id: Int) {
  if student.school_id != school_id {
    fail error.conflict("The student is at another school.", code: "other_school")
  }
}

// ## Assignments

fn list_assignments(user: User, edit tx: Tx, id: Int, paging: Paging) -> Page<Assignment> {
  _ = tablets.find(user, edit tx, id)
  tx.page<Assignment>(
    access.assignments(user).where("tablet_id = {id}"),
    "started_at, student_id",
    paging.page(),
  )
}

fn assign(user: User, edit tx: Tx, id: Int, student_id: Int) {
  tablet = tablets.find(user, edit tx, id)
  student = find(user, edit tx, student_id)
  tablet.check_working()
  check_same_school(student, tablet.school_id)
  tx.execute(access.start_assignment(user, id, student_id, tablet.school_id))
}

fn unassign(user: User, edit tx: Tx, id: Int, student_id: Int) {
  tx.must_change(access.end_assignment_of_student(user, id, student_id))
}
