// What a teacher sees: which of a classroom's tablets are ready, and what each one lacks.
import json { Json }
import sql { Row }
import server/db { Page, Tx }
import server/http
import server/verbs { Verbs }
import ./access { Holding, User }
import ./api { Paging }
import ./checklist { Equipment, Needs }
import ./classrooms
import ./configuration { Own }
import ./tablets { Tablet }

pub fn add_routes(edit router: http.Router<Text>) {
  router.query("GET /classrooms/:id/readiness", show_readiness)
}

data TabletRow is Row { tablet: Tablet, own: Own }
data Readiness is Json { tablet: Tablet, is_ready: Bool, lacks: Needs }

// It's worked out on each request, so it can't be out of date.
fn show_readiness(user: User, edit tx: Tx, id: Int, paging: Paging) -> Page<Readiness> {
  needs = classrooms.needs(user, edit tx, id)
  inherited = configuration.inherited(user, edit tx, id)
  in_classroom = access.tablets(user)
    .where("cart_id in (select cart.id from {access.carts(user)} where cart.classroom_id = {id})")
  page = tx.page<TabletRow>(in_classroom, "cart_id, slot", paging.page())

  ids = page.items.map(each => each.tablet.id)
  holdings = tx.all<Holding>("select * from {access.holdings(user)} where tablet_id = any({ids})")

  // A student who has since moved to another classroom doesn't count.
  with_student = tx.all<Int>("""
    select tablet_id
    from {access.open_assignments(user)} join {access.students(user)} on student.id = student_id
    where tablet_id = any({ids}) and student.classroom_id = {id}
    """)

  items = page.items.map(each => {
    tablet = each.tablet
    verdict = checklist.judge(needs, Equipment {
      app_ids: holdings
        .filter(held => held.tablet_id == tablet.id)
        .map(held => held.license.app_id),
      settings: inherited.under(each.own).effective(),
      has_student: with_student.has(tablet.id),
    })

    Readiness { tablet, is_ready: verdict.is_ready, lacks: verdict.lacks }
  })

  Page { items, next: page.next }
}
