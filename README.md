# Tablets Changing Schools

A school district's HTTP service, on Postgres, that transfers tablets between classrooms and schools. One school offers a cart, or some tablets without their cart. When the receiving school's technician accepts, one transaction renames the tablets, releases what must stay behind and assigns licenses for the new classroom's apps. Teachers see which tablets are ready and what each one lacks.

| For a working tablet, in a transfer | Within a school | To another school |
|-|-|-|
| Name | Made afresh from the school, room, cart and slot, as in `MAP-204-C1-07` | The same |
| Slot | Kept if the cart goes too, and otherwise a free one in the new cart | The same |
| The district's and the device's licenses | Go along | Go along |
| The school's licenses | Go along | Are released |
| The tablet's `device` settings, which an admin sets | Go along | Go along |
| The tablet's `local` settings, which its school sets | Go along | Are erased |
| Student assignments | Go along for students of the new classroom, and end for others | End, and only admins can see them from then on |

A tablet also inherits the settings of wherever it is. The layers are district, school, classroom, local and device, and a later one overrides an earlier one.

A tablet's `condition` is `working`, `damaged` or `missing`. One that isn't working holds no student and no seat of a school's or the district's, and is never ready. A damaged one keeps its slot and can be transferred, and a missing one has no cart or slot until it's found. The receiving technician can check tablets in as damaged or missing. A missing one stays with the sending school, and the seats that either frees can go to the working ones. The transfer then shows each tablet's `outcome`: `arrived`, `damaged` or `missing`.

In `GET /tablets` and `GET /tablets/:id`, technicians and admins get `last_students` on each damaged or missing tablet. It has the `student_id`, `student_name` and `ended_at` of the assignment that ended last, or of all that ended together. Only an admin is told of students from before the tablet came from another school.

NOTES.md has the finer rules.

## Running it
`stet build` writes the server to tmp/main. It takes these settings, and creates its tables at the start. Several copies can share a database. Stop any that are from before tablets had conditions when you upgrade, since those would call a damaged tablet ready. They won't start again afterward. Any other older copy keeps its faults, such as saving times out of order, until it's stopped.

| Setting | |
|-|-|
| `ADMIN_TOKEN` | The first admin's token, of at least 16 bytes |
| `DATABASE_URL` | A database on Postgres 14 or later |
| `HOST`, `PORT`, `HOSTS` | Where it listens, 127.0.0.1:8080 by default, and the host names that it answers to |

To try it on a development database, which needs Postgres to be installed but not running:

    export ADMIN_TOKEN=$(openssl rand -hex 16)
    kit/bin/with-database tmp/main &

Once it says that it's listening, move a cart from Lincoln to Maple:

    api() { curl -s "127.0.0.1:8080$2" -X "$1" ${3:+--json "$3"} -H "Authorization: Bearer $TOKEN"; echo; }
    TOKEN=$ADMIN_TOKEN
    api POST /schools '{"code": "LIN", "name": "Lincoln"}'
    api POST /schools '{"code": "MAP", "name": "Maple"}'
    api POST /classrooms '{"school_id": 1, "code": "101"}'
    api POST /classrooms '{"school_id": 2, "code": "204"}'
    api POST /carts '{"classroom_id": 1, "slots": 30}'
    api POST /tablets '{"serial": "DMPX1", "cart_id": 1}'
    api POST /apps '{"name": "Math"}'
    api POST /licenses '{"app_id": 1, "owner": "school", "school_id": 2, "purchased": 25}'
    api PUT /classrooms/2/needs '{"app_ids": [1], "student": true}'
    api POST /transfers '{"cart_id": 1, "to_school_id": 2}'
    api POST /accounts '{"name": "Tom", "role": "technician", "school_id": 2}'

    TOKEN=$(api POST /accounts/2/token | cut -d'"' -f4)
    api POST /transfers/1/accept '{"classroom_id": 2}'
    api GET /classrooms/2/readiness

The tablet is now `MAP-204-C1-01`, has one of Maple's seats for Math, and lacks only a student.

## Routes
An *admin* reaches the whole district, a *technician* one school, and a *teacher* their own classrooms. A *manager* is an admin or a technician. What's out of reach gets 404, and a refusal gets 409 with a `code`. Lists take `limit` and `after`, and return `items` and `next`, apart from a tablet's licenses, which all come at once. A body's field or a query's parameter that a route doesn't take gets 400 `unknown_name`, with its name in `field`. No write takes a query. A write that's sent again within a day, with the same `idempotency-key` header, isn't done twice, apart from issuing a token. If its first reply was over 1 MiB, or showed the name of a tablet that has since been retired, the repeat gets 409 `already_done`.

| Route | Who | Body, or query |
|-|-|-|
| `GET /schools`, `/apps`, `/classrooms` | anyone | |
| `POST /schools` | admin | `code`, `name` |
| `POST /apps` | admin | `name` |
| `GET /accounts` | manager | |
| `POST /accounts` | admin | `name`, `role`, and `school_id` unless it's an admin |
| `POST`, `DELETE /accounts/:id/token` | admin | |
| `POST /classrooms` | manager | `school_id`, `code` |
| `PUT /classrooms/:id/teacher` | manager | `teacher_id` |
| `GET`, `PUT /classrooms/:id/needs` | anyone, manager | `app_ids`, and optionally `settings` (keys that must have a value) and `student` (whether each tablet needs one). One that's left out stays as it was, `[]` or `false` clears it, and null gets 400. A new classroom needs nothing |
| `GET /classrooms/:id/readiness` | anyone | |
| `GET /carts`, `/students` | anyone | `?classroom_id=` |
| `POST /carts` | manager | `classroom_id`, `slots` |
| `GET /tablets` | anyone | `?cart_id=`, `?serial=`, `?condition=` |
| `GET /tablets/:id` | anyone | |
| `POST /tablets` | manager | `serial`, `cart_id`, and optionally `slot` |
| `PUT /tablets/:id/condition` | manager, or teacher for `damaged` | `condition`, and `cart_id` for a missing tablet that's been found |
| `DELETE /tablets/:id` | admin | |
| `GET /tablets/:id/licenses`, `/students`, `/settings` | anyone | |
| `GET /licenses`, `/licenses/:id` | manager | |
| `POST /licenses` | manager, or admin for the district's | `app_id`, `purchased`, and `owner`: `district`, `school` with `school_id`, or `device` with `tablet_id` |
| `PATCH`, `DELETE /licenses/:id` | the same | `purchased` |
| `PUT`, `DELETE /tablets/:id/licenses/:license_id` | manager | |
| `POST /carts/:id/assign-licenses`, `/release-unneeded-licenses` | manager | |
| `POST /students`, `DELETE /students/:id` | manager | `name`, `classroom_id` |
| `PUT /students/:id/classroom` | manager | `classroom_id` |
| `PUT`, `DELETE /tablets/:id/students/:student_id` | anyone | |
| `GET /settings`, `/schools/:id/settings`, `/classrooms/:id/settings` | anyone | |
| `PUT /schools/:id/settings`, `/classrooms/:id/settings`, `/tablets/:id/settings/local` | manager | `settings`, an object of texts that replaces the layer |
| `PUT /settings`, `/tablets/:id/settings/device` | admin | the same |
| `GET /transfers` | manager | `?status=` |
| `GET /transfers/:id` | manager | |
| `POST /transfers` | sending manager | `to_school_id`, and `cart_id` or `tablet_ids` |
| `POST /transfers/:id/cancel` | sending manager | |
| `POST /transfers/:id/accept`, `GET /transfers/:id/preview` | receiving technician | `classroom_id` for a whole cart, or `cart_id` for loose tablets. Optionally `damaged_ids` and `missing_ids`, which an acceptance takes in its body, and a preview in its query with commas between the ids |
| `POST /transfers/:id/decline` | receiving technician | |

Every route needs a bearer token, apart from `GET /healthz`. That ignores its query, and gives 200 and `ok`, or 503 once the database hasn't answered for 10 seconds. It's 200 again within 15 seconds of the database's return. Each copy of the server asks every 2 seconds, on one connection beyond its pool of 16.

The name of an app, a student, a school or an account has 1 to 200 characters, can't be all spaces, and is saved as it was sent. A new app gets 409 `name_taken` if its name differs from another's only in the case of the letters A to Z, or in spaces at either end. Nothing else is evened out, so `École` and `école` are two apps, and a tab or a no-break space doesn't count as a space. Twins and blanks that an earlier build saved go on working.

A cart has up to 100 slots, a transfer up to 100 tablets, a classroom up to 200 apps, and a layer up to 100 settings.

## What's proved, checked and tested
**Proved,** of the functions that decide. Calling them with the right facts, and saving their answers, is only tested. That includes all of the SQL, which tablets are planned for and which of those count as working, counting a license's free seats, and putting each layer of settings in its place.
- The plan for licenses, which is made when a transfer is accepted, a cart's gaps are filled or a tablet becomes working (src/licensing.stet, src/provisioning.stet):
  - A working tablet gives up exactly the licenses that are another school's, and is given none of those.
  - A tablet that's checked in and isn't working gives up all but its device licenses, and is given nothing.
  - A tablet is given seats only for apps that it needs and lacks, one for each.
  - The tablets together get no more seats than were free, plus those that damaged and missing ones give up.
  - A tablet gets one of the district's seats only once its school's have run out.
  - A working tablet goes without an app only if the tablets before it took every seat that it could have had, including those just given up.
  - The apps that are reported missing are exactly those that a tablet needs and still lacks.
  - The plan is passed on unchanged to be saved, and the lists of seats to delete and to insert match it.
- Checking in (src/inspection.stet, src/arrivals.stet):
  - `damaged_ids` and `missing_ids` pass their check exactly when each id is in the transfer, and none is in both.
  - A tablet that's listed as missing is never shown as arriving, or given a new school, slot or name. Taking it out of its cart and marking it missing is only tested.
  - A tablet that's listed as damaged is shown as damaged, and is given no seats.
  - It's only tested that the other tablets do arrive, and that one which was damaged already stays so.
- The list of a cart's free slots has every empty slot once, and no other. That a new, found or arriving tablet gets its slot from that list is only tested. (src/placement.stet)
- Readiness (src/readiness.stet, src/checklist.stet):
  - A tablet is called ready exactly when it's working and has each app, each setting and any student that its classroom needs.
  - All that it lacks is listed, and nothing else. It lacks repair exactly when it's damaged.
  - A setting counts if the tablet has it or inherits it. What another tablet has never counts.
- Each setting comes from the last layer that has it. (src/layers.stet)
- In `last_students`, a damaged or missing tablet lists exactly the assignments that were found for it, and never another tablet's. A working one has no list. Finding those that ended last is only tested. (src/tablets.stet)
- The check before an acceptance refuses a transfer that isn't pending, or isn't to the technician's own school. That it allows the rest is only tested. (src/access_transfers.stet)

**Checked by the database at every commit,** whichever route writes (src/database.stet):
- A school's license is only on that school's tablets, and a device's only on that device.
- Assigned seats don't outnumber those purchased.
- A new app's name isn't another's, even in another case of A to Z or with spaces at either end.
- A slot exists, and holds at most one tablet. A tablet has one unless it's missing.
- A tablet that isn't working has no shared seat and no student.
- A tablet changes schools only without its local settings, and with its student assignments sealed for good.
- A tablet or a cart moves only if the transfer that it's in has been accepted, and only to that transfer's school. Apart from that, a tablet can go missing and be found, but only at its own school.
- A transfer is marked as accepted only in the name of the receiving school's technician, and only with its cart at that school. Each tablet has to be there too, or else missing at the sending school, with an outcome that says which.
- A tablet that was offered gets its outcome only if the transfer is accepted, and that never changes.
- A transfer begins as pending, and ends only once. An existing cart or tablet can be put on offer only in a pending transfer.

The last two don't stop plain SQL from inserting a new tablet, or a new line with an outcome, into a transfer that has ended. No route does that.

**Only tested:**
- Who may see and change what. Every route is tried in two worlds, to see that a school can't tell whether students used a tablet before it arrived, how many or who, even if the tablet has come back to it. Another two differ in which app another school has bought. How long a reply takes isn't compared. (src/access.tests)
- Names, which slot each arriving tablet gets, which students keep a tablet within a school, that device settings go along, and that all that arrives in a transfer within a school moves. A plain model checks these, and the licenses, settings, conditions, classrooms' needs and readiness, after each step of generated transfers that have other changes between offer and acceptance. (src/model.tests, src/walks.tests)
- Changing a tablet's condition, and that older data shows working tablets that arrived. (src/conditions.tests, src/upgrade.tests)
- Which assignments ended last, their order, that a removed student isn't named, that a list and a single tablet find the same ones, and that teachers aren't told. The model checks all but the last. (src/last_students.tests)
- That a tablet's starts and ends are in the order of their requests, so that one which stops working lists those who had it. Generated requests try that with the clock set back, and two real servers race hand-backs against damage and check-ins. (src/history.tests, test/handing_back.py)
- That every route either reads a query parameter or refuses it, and that the refusal changes nothing and is the same whatever ids are in the path. (src/queries.tests)
- That the health check follows the database through generated outages and failovers, and stays at 200 while 20 carts are accepted at once. (src/health.tests, test/largest.py)
- That a blank name is refused, that no other is unless it's an app's twin, and that older twins and blanks still work. (src/names.tests, src/upgrade.tests)
- That a transfer is all or nothing under races, crashes and retries. (src/races.tests)
- The built server, at the limits above. (test/largest.py)
- That pages and whole-cart requests don't fetch long settings, spare licenses, students or past assignments that their replies have no use for. An acceptance does read a missing tablet's licenses, to release them. (test/reading.py)
