// The tables, with the constraints and rules that hold whichever route writes to them. The steps
// are a history, so two rules have since been replaced, and are marked "Dropped below". Every
// other rule is in force.
import server/db
import server/db_rules
import server/idempotency_sql

pub type Migrations {}

// To change a table, add a step at the end. Never edit one that has run. A step is `ignorable`
// if a build from before it can still run on the database, as when it kept that rule already.
pub Migrations is db.Schema {
  steps = [
    db.app_id("25e8743178b541db"),
    idempotency_sql.create_table,
    db.step(
      "create_school",
      "create table school (id bigserial primary key, code text not null unique, name text not null)",
    ),
    db.step(
      "create_account",
      """
        create table account (
          id bigserial primary key,
          name text not null,
          role text not null check (role in ('teacher', 'technician', 'admin')),
          school_id bigint references school,
          token_hash bytea unique,
          check ((role = 'admin') = (school_id is null)),
          unique (school_id, id));
        insert into account (name, role) values ('admin', 'admin')
        """,
    ),
    db.step(
      "create_classroom",
      """
        create table app (id bigserial primary key, name text not null unique);
        create table classroom (
          id bigserial primary key,
          school_id bigint not null references school,
          code text not null,
          teacher_id bigint,
          foreign key (school_id, teacher_id) references account (school_id, id),
          unique (school_id, code),
          unique (school_id, id));
        create table needed_app (
          classroom_id bigint not null references classroom,
          app_id bigint not null references app,
          primary key (classroom_id, app_id))
        """,
    ),
    db.step(
      "create_tablet",
      """
        create table cart (
          id bigserial primary key,
          school_id bigint not null,
          classroom_id bigint not null,
          slots bigint not null check (slots >= 1),
          foreign key (school_id, classroom_id) references classroom (school_id, id),
          unique (school_id, id));
        create index cart_by_classroom on cart (classroom_id);
        create table tablet (
          id bigserial primary key,
          serial text not null unique,
          name text not null,
          school_id bigint not null,
          cart_id bigint not null,
          slot bigint not null check (slot >= 1),
          foreign key (school_id, cart_id) references cart (school_id, id)
            deferrable initially deferred,
          constraint one_per_slot unique (cart_id, slot))
        """,
    ),
    db_rules.always(
      "slots_exist",
      "cart",
      "not exists (select 1 from tablet where cart_id = cart.id and slot > cart.slots)",
    ),
    db.step(
      "create_license",
      """
        create table license (
          id bigserial primary key,
          app_id bigint not null references app,
          owner text not null check (owner in ('district', 'school', 'device')),
          school_id bigint references school,
          tablet_id bigint references tablet on delete cascade,
          purchased bigint not null check (purchased >= 0),
          check ((owner = 'school') = (school_id is not null)),
          check ((owner = 'device') = (tablet_id is not null)),
          check (owner <> 'device' or purchased = 1),
          unique (id, app_id));
        create unique index one_for_district on license (app_id) where owner = 'district';
        create unique index one_for_school on license (school_id, app_id);
        create unique index one_for_device on license (tablet_id, app_id);
        create table seat (
          tablet_id bigint not null references tablet on delete cascade,
          app_id bigint not null,
          license_id bigint not null,
          primary key (tablet_id, app_id),
          foreign key (license_id, app_id) references license (id, app_id) on delete cascade);
        create index seat_by_license on seat (license_id)
        """,
    ),
    db_rules.always(
      "seats_are_purchased",
      "license",
      "purchased >= (select count(*) from seat where license_id = license.id)",
    ),
    db_rules.always(
      "licenses_stay_with_owner",
      "tablet",
      """
        not exists (
          select 1 from seat join license on license.id = seat.license_id
          where seat.tablet_id = tablet.id
            and (license.school_id <> tablet.school_id or license.tablet_id <> tablet.id))
        """,
    ),
    // An assignment is sealed when its tablet leaves the school. Then only an admin can see it.
    db.step(
      "create_student",
      """
        create table student (
          id bigserial primary key,
          name text not null,
          school_id bigint not null,
          classroom_id bigint not null,
          foreign key (school_id, classroom_id) references classroom (school_id, id),
          unique (school_id, id));
        create index student_by_classroom on student (classroom_id);
        create table assignment (
          id bigserial primary key,
          tablet_id bigint not null references tablet on delete cascade,
          student_id bigint not null,
          school_id bigint not null,
          started_at timestamptz not null default now(),
          ended_at timestamptz,
          is_sealed boolean not null default false,
          foreign key (school_id, student_id) references student (school_id, id) on delete cascade,
          check (ended_at is not null or not is_sealed));
        create index assignment_by_tablet on assignment (tablet_id, id);
        create index assignment_by_student on assignment (student_id);
        create unique index assigned_once on assignment (tablet_id, student_id) where ended_at is null
        """,
    ),
    db_rules.always(
      "students_stay_behind",
      "tablet",
      """
        not exists (
          select 1 from assignment
          where tablet_id = tablet.id and not is_sealed and school_id <> tablet.school_id)
        """,
    ),
    db_rules.on_update("seals_are_final", "assignment", "new.is_sealed or not old.is_sealed"),
    db.step(
      "add_settings",
      """
        create table district (
          id bigint primary key check (id = 1),
          settings jsonb not null default '\{}');
        insert into district (id) values (1);
        alter table school add settings jsonb not null default '\{}';
        alter table classroom add settings jsonb not null default '\{}';
        alter table tablet
          add local_settings jsonb not null default '\{}',
          add device_settings jsonb not null default '\{}'
        """,
    ),
    db_rules.on_update(
      "local_settings_stay_behind",
      "tablet",
      "new.school_id = old.school_id or new.local_settings = '\{}'",
    ),
    db.step(
      "add_classroom_needs",
      """
        alter table classroom
          add needed_settings text[] not null default '\{}',
          add needs_student boolean not null default false
        """,
    ),
    // A cart's or a tablet's transfer_id is set while that transfer is pending, so it's in at most
    // one. transfer_item is the lasting record of what was offered.
    db.step(
      "create_transfer",
      """
        create table transfer (
          id bigserial primary key,
          from_school_id bigint not null references school,
          to_school_id bigint not null references school,
          cart_id bigint references cart,
          status text not null default 'pending'
            check (status in ('pending', 'accepted', 'declined', 'canceled')),
          offered_by bigint not null references account,
          offered_at timestamptz not null default now(),
          decided_by bigint references account,
          decided_at timestamptz);
        create index transfer_by_sender on transfer (from_school_id, id);
        create index transfer_by_receiver on transfer (to_school_id, id);
        create table transfer_item (
          transfer_id bigint not null references transfer,
          tablet_id bigint not null references tablet on delete cascade,
          primary key (transfer_id, tablet_id));
        create index item_by_tablet on transfer_item (tablet_id);
        alter table cart add transfer_id bigint unique references transfer;
        alter table tablet add transfer_id bigint references transfer;
        create index tablet_by_transfer on tablet (transfer_id)
        """,
    ),
    db_rules.on_update("transfers_end_once", "transfer", "old.status = 'pending'"),
    // Dropped below. tablets_move_if_accepted_or_missing is in force in its place.
    db_rules.on_update(
      "tablets_move_when_accepted",
      "tablet",
      """
        (new.school_id = old.school_id and new.cart_id = old.cart_id and new.slot = old.slot)
          or exists (
            select 1 from transfer
            where id = old.transfer_id and status = 'accepted' and to_school_id = new.school_id)
        """,
    ).ignorable(),
    db_rules.on_update(
      "carts_move_when_accepted",
      "cart",
      """
        new.classroom_id = old.classroom_id
          or exists (
            select 1 from transfer
            where id = old.transfer_id and status = 'accepted' and to_school_id = new.school_id)
        """,
    ).ignorable(),
    // Dropped below. receiver_accepts_all_that_arrives is in force in its place.
    db_rules.on_update(
      "receiver_accepts_it_all",
      "transfer",
      """
        new.status <> 'accepted' or (
          exists (
            select 1 from account
            where id = new.decided_by and role = 'technician' and school_id = new.to_school_id)
          and not exists (select 1 from cart where id = new.cart_id and school_id <> new.to_school_id)
          and not exists (
            select 1 from transfer_item join tablet on tablet.id = transfer_item.tablet_id
            where transfer_item.transfer_id = new.id and tablet.school_id <> new.to_school_id))
        """,
    ).ignorable(),
    // A tablet or a cart may move once its transfer is accepted. The next three rules stop a write
    // from moving one by naming a transfer that was accepted without it.
    db_rules.on_insert("transfers_begin_pending", "transfer", "new.status = 'pending'").ignorable(),
    db_rules.on_update(
      "tablets_join_pending_transfers",
      "tablet",
      """
        new.transfer_id is null or new.transfer_id is not distinct from old.transfer_id
          or exists (select 1 from transfer where id = new.transfer_id and status = 'pending')
        """,
    ).ignorable(),
    db_rules.on_update(
      "carts_join_pending_transfers",
      "cart",
      """
        new.transfer_id is null or new.transfer_id is not distinct from old.transfer_id
          or exists (select 1 from transfer where id = new.transfer_id and status = 'pending')
        """,
    ).ignorable(),
    // An older build would tell a teacher that a damaged tablet is ready.
    db.step(
      "add_condition",
      """
        alter table tablet add condition text not null default 'working'
          check (condition in ('working', 'damaged', 'missing'))
        """,
    ).block_rollback(),
    db_rules.always(
      "only_working_tablets_are_used",
      "tablet",
      """
        condition = 'working' or (
          not exists (
            select 1 from seat join license on license.id = seat.license_id
            where seat.tablet_id = tablet.id and license.owner <> 'device')
          and not exists (select 1 from assignment where tablet_id = tablet.id and ended_at is null))
        """,
    ),
    // A missing tablet is in no cart, so its school reaches it by its school_id.
    db.step(
      "let_tablets_go_missing",
      """
        alter table tablet
          alter cart_id drop not null,
          alter slot drop not null,
          add foreign key (school_id) references school,
          add constraint in_a_slot_unless_missing
            check ((condition = 'missing') = (cart_id is null) and (cart_id is null) = (slot is null)),
          add constraint missing_is_not_on_offer check (condition <> 'missing' or transfer_id is null);
        create index tablet_by_school on tablet (school_id, id)
        """,
    ),
    db_rules.on_update(
      "tablets_move_if_accepted_or_missing",
      "tablet",
      """
        case
          when 'missing' in (old.condition, new.condition) then new.school_id = old.school_id
          else (new.school_id = old.school_id and new.cart_id = old.cart_id and new.slot = old.slot)
            or exists (
              select 1 from transfer
              where id = old.transfer_id and status = 'accepted' and to_school_id = new.school_id)
        end
        """,
    ),
    db_rules.drop("tablets_move_when_accepted"),
    db.step(
      "add_outcome",
      "alter table transfer_item add outcome text check (outcome in ('arrived', 'damaged', 'missing'))",
    ),
    db_rules.on_update(
      "outcomes_are_set_once_accepted",
      "transfer_item",
      """
        old.outcome is null
          and exists (select 1 from transfer where id = new.transfer_id and status = 'accepted')
        """,
    ),
    db_rules.on_update(
      "receiver_accepts_all_that_arrives",
      "transfer",
      """
        new.status <> 'accepted' or (
          exists (
            select 1 from account
            where id = new.decided_by and role = 'technician' and school_id = new.to_school_id)
          and not exists (select 1 from cart where id = new.cart_id and school_id <> new.to_school_id)
          and not exists (
            select 1 from transfer_item join tablet on tablet.id = transfer_item.tablet_id
            where transfer_item.transfer_id = new.id
              and (transfer_item.outcome is null
                or (transfer_item.outcome, tablet.condition, tablet.school_id) not in (
                  ('arrived', 'working', new.to_school_id),
                  ('damaged', 'damaged', new.to_school_id),
                  ('missing', 'missing', new.from_school_id)))))
        """,
    ),
    db_rules.drop("receiver_accepts_it_all"),
    // This comes after receiver_accepts_all_that_arrives, so that an older build can't accept one
    // more transfer without outcomes.
    db.step(
      "fill_outcome",
      """
        update transfer_item set outcome = 'arrived'
        where outcome is null and transfer_id in (select id from transfer where status = 'accepted')
        """,
    ),
    // So that finding a tablet's latest start or end doesn't read all of its history.
    db.step(
      "index_assignment_by_time",
      """
        create index concurrently if not exists assignment_by_time
        on assignment (tablet_id, greatest(started_at, ended_at)) where not is_sealed
        """,
    ),
    // Twins that are there already are kept, and the first of them holds the name. The collation
    // keeps `lower` to the letters A to Z, whatever the database's language.
    db.step(
      "refuse_twin_apps",
      """
        alter table app add is_old_twin boolean not null default false;
        update app set is_old_twin = true
        where id not in (select min(id) from app group by lower(btrim(name) collate "C"));
        create unique index no_twin_apps on app (lower(btrim(name) collate "C")) where not is_old_twin
        """,
    ).ignorable(),
  ]
}
