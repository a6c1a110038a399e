// The history of who has had each tablet: starting and ending assignments, and reading them back.
// It's a part of access so that no other module can write an assignment's times.
part of access

// ## Times

data NextTime is Row { tablet_id: Int, at: Moment }

// The time to give a start or an end on each tablet, which is after all that it has so far. Reading
// those also makes two requests about one tablet's students conflict, so that one runs again after
// the other. now() won't do: it's when the transaction began, perhaps before one that it waited
// for. Sealed assignments are left out, so that a time can't give them away.
fn next_times() -> sql.Rows<NextTime> {
  """
    select tablet.id as tablet_id, greatest(statement_timestamp(), (
      select max(greatest(past.started_at, past.ended_at)) + interval '1 microsecond'
      from {Assignments.rows()} past where past.tablet_id = tablet.id and not past.is_sealed)) as at
    from {Tablets.rows()}
    """
}

// ## Starting and ending

// It changes nothing if the student has the tablet already.
pub fn start_assignment(
  user: User,
  tablet_id: Int,
  student_id: Int,
  school_id: Int,
) -> sql.Statement {
  """
    insert into {assignments_in_reach(user)} (tablet_id, student_id, school_id, started_at)
    values ({tablet_id}, {student_id}, {school_id},
      (select next.at from {next_times()} next where next.tablet_id = {tablet_id}))
    on conflict do nothing
    """
}

// Gives each open assignment its tablet's next time, so those that one statement ends tie.
fn ending() -> sql.Assign<Assignments, sql.Everyone> {
  """
    ended_at = coalesce(
      ended_at, (select next.at from {next_times()} next where next.tablet_id = assignment.tablet_id))
    """
}

fn end_together(rows: Editable<Assignments>) -> sql.Statement {
  "update {rows} set {ending()} where ended_at is null"
}

pub fn end_assignment_of_student(user: User, tablet_id: Int, student_id: Int) -> sql.Statement {
  end_together(
    assignments_in_reach(user).where("tablet_id = {tablet_id} and student_id = {student_id}")
  )
}

pub fn end_assignments_of_tablet(user: User, tablet_id: Int) -> sql.Statement {
  end_together(assignments_in_reach(user).where("tablet_id = {tablet_id}"))
}

// Ends those of the students who aren't in this classroom.
pub fn end_assignments_outside_classroom(
  user: User,
  tablet_ids: [Int],
  classroom_id: Int,
) -> sql.Statement {
  end_together(assignments_in_reach(user).where("""
    tablet_id = any({tablet_ids}) and student_id not in (
      select student.id from {students(user)} where student.classroom_id = {classroom_id})
    """))
}

// ## Ending them for a transfer's receiver, who can't read them

fn assignments_of(lent: Editable<Tablets>) -> Editable<Assignments> {
  Assignments.rows().where("tablet_id in (select tablet.id from {lent})")
}

pub fn end_assignments_of_incoming(offer: Incoming, tablet_ids: [Int]) -> sql.Statement {
  end_together(assignments_of(offer.tablets().where("id = any({tablet_ids})")))
}

// Hides the tablets' whole history from every school for good, and ends what's still open.
pub fn seal_assignments_of_incoming(offer: Incoming) -> sql.Statement {
  "update {assignments_of(offer.tablets())} set is_sealed = true, {ending()} where not is_sealed"
}

// ## Reading

// It leaves out the assignment's id, since the gaps between ids would count the sealed ones.
pub data Assignment is Json, Row {
  tablet_id: Int,
  student_id: Int,
  student_name: Text,
  started_at: Moment,
  ended_at: Moment?,
}

// Who has had each tablet, as far as the user may know.
pub fn assignments(user: User) -> sql.Rows<Assignment> {
  """
    select tablet_id, student_id, student.name as student_name, started_at, ended_at
    from {visible_assignments(user)} join {Students.rows()} on student.id = assignment.student_id
    """
}

pub data LastStudent is Json, Row { student_id: Int, student_name: Text, ended_at: Moment }
pub data LastAssignment is Row { tablet_id: Int, student: LastStudent }

// Each tablet's assignments that ended last. Those that one request ended tie. Only the ones in
// reach are ranked, so a sealed one can't push another out.
pub fn last_assignments(manager: Manager, tablet_ids: [Int]) -> sql.Rows<LastAssignment> {
  """
    select tablet_id, student_id, student_name, ended_at
    from (
      select *, rank() over (partition by tablet_id order by ended_at desc) as recency
      from {assignments(manager.user)} where tablet_id = any({tablet_ids}) and ended_at is not null) ended
    where recency = 1
    """
}
