# Tablets Changing Schools

This is an HTTP service for a school district that moves tablets between its classrooms and schools. It keeps its data in Postgres.

One school offers a cart of tablets, or some tablets without their cart. When the receiving school's technician accepts, the service renames the tablets, releases the licenses and students that must stay behind, and assigns licenses for the new classroom's apps. Teachers can then see which tablets are ready, and what each one lacks.

## Your first transfer
You need Stet, curl and Postgres 14 or later, which has to be installed but needn't be running. In bash, from the top of this project, build the server and start it on a development database:

    stet build
    export ADMIN_TOKEN=$(openssl rand -hex 16)
    kit/bin/with-database tmp/main &

Once it prints `ready 8080`, go on in the same shell. The comments show the replies. The ids are those of an empty database, so to start over, stop the server and delete the folder that it named as it started.

First the district's admin sets up two schools. Lincoln's room 101 has a cart with one tablet, which holds one of Lincoln's seats for the app Math. Maple has bought its own seats for Math, and its room 204 needs that app and a student on each tablet.

    api() { curl -s "127.0.0.1:8080$2" -X "$1" ${3:+--json "$3"} -H "Authorization: Bearer $TOKEN"; echo; }
    TOKEN=$ADMIN_TOKEN
    api POST /schools '{"code": "LIN", "name": "Lincoln"}'       # {"id":1}
    api POST /schools '{"code": "MAP", "name": "Maple"}'         # {"id":2}
    api POST /classrooms '{"school_id": 1, "code": "101"}'       # {"id":1}
    api POST /classrooms '{"school_id": 2, "code": "204"}'       # {"id":2}
    api POST /carts '{"classroom_id": 1, "slots": 30}'           # {"id":1}
    api POST /tablets '{"serial": "DMPX1", "cart_id": 1}'        # {"id":1}
    api POST /apps '{"name": "Math"}'                            # {"id":1}
    api POST /licenses '{"app_id": 1, "owner": "school", "school_id": 1, "purchased": 25}'  # {"id":1}
    api POST /licenses '{"app_id": 1, "owner": "school", "school_id": 2, "purchased": 25}'  # {"id":2}
    api PUT /tablets/1/licenses/1                                    # (no body)
    api PUT /classrooms/2/needs '{"app_ids": [1], "student": true}'  # (no body)

The admin offers the cart to Maple, and makes an account for Tom, who is Maple's technician. Nothing has moved yet.

    api POST /transfers '{"cart_id": 1, "to_school_id": 2}'                     # {"id":1}
    api POST /accounts '{"name": "Tom", "role": "technician", "school_id": 2}'  # {"id":2}
    TOKEN=$(api POST /accounts/2/token | cut -d'"' -f4)

Tom accepts the cart into room 204. The tablet gets a new name, gives up Lincoln's seat, and gets one of Maple's. This reply and the next are each one line, which is wrapped here.

    api POST /transfers/1/accept '{"classroom_id": 2}'
    # {"classroom_id":2,"cart_id":1,"keeps_local_settings":false,
    #  "tablets":[{"id":1,"serial":"DMPX1","name":"MAP-204-C1-01","slot":1,"condition":"working",
    #   "licenses":{"kept":[],
    #    "released":[{"id":1,"app_id":1,"owner":"school","school_id":1}],
    #    "assigned":[{"id":2,"app_id":1,"owner":"school","school_id":2}],
    #    "missing_app_ids":[]},
    #   "kept_student_ids":[]}],
    #  "missing_ids":[]}

The room's readiness shows that the tablet now lacks only a student.

    api GET /classrooms/2/readiness
    # {"items":[{"tablet":{"id":1,"serial":"DMPX1","name":"MAP-204-C1-01","school_id":2,
    #   "cart_id":1,"slot":1,"condition":"working"},
    #  "is_ready":false,"lacks":{"apps":[],"settings":[],"student":true,"repair":false}}]}

When you're done, `kill $!` stops the server and its database.

## What goes with a tablet
| For a working tablet, in a transfer | Within a school | To another school |
|-|-|-|
| Name | Made afresh from the school, room, cart and slot, as in `MAP-204-C1-07` | The same |
| Slot | Kept if the cart goes too, and otherwise a free one in the new cart | The same |
| The district's and the device's licenses | Go along | Go along |
| The school's licenses | Go along | Are released |
| The tablet's `device` settings, which an admin sets | Go along | Go along |
| The tablet's `local` settings, which its school sets | Go along | Are erased |
| Student assignments | Go along for students of the new classroom, and end for others | End, and only admins can see them from then on |

A tablet also inherits the settings of wherever it is. The layers are district, school, classroom, local and device, and a later one overrides an earlier one.

## Damaged and missing tablets
A tablet's `condition` is `working`, `damaged` or `missing`. One that isn't working holds no student and no seat of a school's or the district's, and is never ready. A damaged one keeps its slot and can be transferred, and a missing one has no cart or slot until it's found.

The receiving technician can check tablets in as damaged or missing. A missing one stays with the sending school, and the seats that either frees can go to the working ones. The transfer then shows each tablet's `outcome`, which is `arrived`, `damaged` or `missing`.

To show who last had a damaged or missing tablet, `GET /tablets` and `GET /tablets/:id` give technicians and admins its `last_students`. That has the `student_id`, `student_name` and `ended_at` of the assignment that ended last, or of all that ended together. Only an admin is told of students from before the tablet came from another school.

NOTES.md has the finer rules.

## Routes
Every route but `GET /healthz` needs a bearer token. An *admin* reaches the whole district, a *technician* one school, and a *teacher* their own classrooms. A *manager* is an admin or a technician. What's out of reach gets 404, and a refusal gets 409 with a `code`.

| Route | Who | Body, or query |
|-|-|-|
| `GET /schools`, `/apps`, `/classrooms` | anyone | |
| `POST /schools` | admin | `code`, `name` |
| `POST /apps` | admin | `name` |
| `GET /accounts` | manager | |
| `POST /accounts` | admin | `name`, `role`, and `school_id` unless it's an admin |
| `POST`, `DELETE /accounts/:id/token` | admin | |
| `POST /classrooms` | manager | `school_id`, `code` |
| `PUT /classrooms/:id/teacher` | manager | `teacher_id` |
| `GET`, `PUT /classrooms/:id/needs` | anyone, manager | `app_ids`, and optionally `settings` (keys that must have a value) and `student` (whether each tablet needs one). One that's left out stays as it was, `[]` or `false` clears it, and null gets 400. A new classroom needs nothing |
| `GET /classrooms/:id/readiness` | anyone | |
| `GET /carts`, `/students` | anyone | `?classroom_id=` |
| `POST /carts` | manager | `classroom_id`, `slots` |
| `GET /tablets` | anyone | `?cart_id=`, `?serial=`, `?condition=` |
| `GET /tablets/:id` | anyone | |
| `POST /tablets` | manager | `serial`, `cart_id`, and optionally `slot` |
| `PUT /tablets/:id/condition` | manager, or teacher for `damaged` | `condition`, and `cart_id` for a missing tablet that's been found |
| `DELETE /tablets/:id` | admin | |
| `GET /tablets/:id/licenses`, `/students`, `/settings` | anyone | |
| `GET /licenses`, `/licenses/:id` | manager | |
| `POST /licenses` | manager, or admin for the district's | `app_id`, `purchased`, and `owner`: `district`, `school` with `school_id`, or `device` with `tablet_id` |
| `PATCH`, `DELETE /licenses/:id` | the same | `purchased` |
| `PUT`, `DELETE /tablets/:id/licenses/:license_id` | manager | |
| `POST /carts/:id/assign-licenses`, `/release-unneeded-licenses` | manager | |
| `POST /students`, `DELETE /students/:id` | manager | `name`, `classroom_id` |
| `PUT /students/:id/classroom` | manager | `classroom_id` |
| `PUT`, `DELETE /tablets/:id/students/:student_id` | anyone | |
| `GET /settings`, `/schools/:id/settings`, `/classrooms/:id/settings` | anyone | |
| `PUT /schools/:id/settings`, `/classrooms/:id/settings`, `/tablets/:id/settings/local` | manager | `settings`, an object of texts that replaces the layer |
| `PUT /settings`, `/tablets/:id/settings/device` | admin | the same |
| `GET /transfers` | manager | `?status=` |
| `GET /transfers/:id` | manager | |
| `POST /transfers` | sending manager | `to_school_id`, and `cart_id` or `tablet_ids` |
| `POST /transfers/:id/cancel` | sending manager | |
| `POST /transfers/:id/accept`, `GET /transfers/:id/preview` | receiving technician | `classroom_id` for a whole cart, or `cart_id` for loose tablets. Optionally `damaged_ids` and `missing_ids`, which an acceptance takes in its body, and a preview in its query with commas between the ids |
| `POST /transfers/:id/decline` | receiving technician | |

Lists take `limit` and `after`, and return `items` and `next`, apart from a tablet's licenses, which all come at once. A body's field or a query's parameter that a route doesn't take gets 400 `unknown_name`, with its name in `field`. No write takes a query.

A write that's sent again within a day, with the same `idempotency-key` header, isn't done twice, apart from issuing a token. If its first reply was over 1 MiB, or showed the name of a tablet that has since been retired, the repeat gets 409 `already_done`.

`GET /healthz` ignores its query. It gives 200 and `ok`, or 503 once the database hasn't answered for 10 seconds, and is 200 again within 15 seconds of the database's return.

## Limits
A cart has up to 100 slots, a transfer up to 100 tablets, a classroom up to 200 apps, and a layer up to 100 settings.

The name of an app, a student, a school or an account has 1 to 200 characters, can't be all spaces, and is saved as it was sent. A new app gets 409 `name_taken` if its name differs from another's only in the case of the letters A to Z, or in spaces at either end. Nothing else is evened out, so `École` and `école` are two apps, and a tab or a no-break space doesn't count as a space.

## Running it for a district
`stet build` writes the server to tmp/main. It takes these settings from its environment, and creates its tables as it starts.

| Setting | |
|-|-|
| `ADMIN_TOKEN` | The first admin's token, of at least 16 bytes |
| `DATABASE_URL` | A database on Postgres 14 or later |
| `HOST`, `PORT`, `HOSTS` | Where it listens, 127.0.0.1:8080 by default, and the host names that it answers to |

Several copies can share a database. Each has a pool of 16 connections, and one more on which its health check asks every 2 seconds.

When you upgrade, stop the older copies. One from before tablets had conditions would call a damaged tablet ready, and won't start again afterward. Any other keeps its faults until it's stopped. What they saved goes on working, including twin apps, blank names, and assignments whose times are out of order. Acceptances from before there were outcomes show `arrived`.

## What's proved, and what's only tested
A rule is kept in up to three ways. The compiler *proves* it of a function that decides something, for every input. The database *checks* it at every commit, whichever route writes (src/database.stet). Or it's *only tested*.

No SQL is proved. So it's only tested that those functions are given the right facts, and that their answers are saved as they should be. That includes which tablets are planned for and count as working, how many seats are free, which slots are taken, and which layer each setting is in.

To run the proofs and the tests, use `stet prove --thorough` and then `stet test --thorough --scripts`.

### The four promises in SPEC.md
**A school's licenses never leave that school.** A plan for licenses is made when a transfer is accepted, a cart's gaps are filled or a tablet becomes working. It's proved that in that plan, a working tablet gives up exactly the licenses that are another school's, and is given none of those (src/licensing.stet, src/provisioning.stet). The database checks that a school's license is only on that school's tablets, and a device's only on that device, which also covers seats that are assigned by hand.

**Assigned licenses never outnumber those purchased.** It's proved that a plan gives out no more seats than were free, plus those that its damaged and missing tablets give up. The database checks that no license has more seats assigned than were purchased.

**Every cart slot holds at most one tablet.** It's proved that the list of a cart's free slots has every empty slot once, and no other (src/placement.stet). That a new, found or arriving tablet gets its slot from that list is only tested. The database checks that each slot exists and holds at most one tablet, and that a tablet has one unless it's missing.

**The receiving school never sees which students used a tablet before it arrived.** This isn't proved. The database checks that a tablet changes schools only without its local settings, and with its assignments sealed for good. It's only tested that no reply gives a sealed assignment away. That test tries every route in two districts that differ in who used the tablets, and expects a school to get the same replies in both, even for a tablet that has come back to it (src/access.tests). It doesn't compare how long the replies take.

### What else is proved
- **Seats are shared out as NOTES.md says.** A plan gives a tablet seats only for apps that it needs and lacks, one for each, and gives it the district's only once its school's have run out. A working tablet goes without an app only if the tablets before it took every seat that it could have had. The apps that are reported missing are exactly those that it needs and still lacks. The plan is passed on unchanged to be saved, and the lists of seats to delete and to insert match it. (src/licensing.stet, src/provisioning.stet)
- **Only the receiver can accept.** The check before an acceptance refuses a transfer that isn't pending, or isn't to the technician's own school. That it allows the rest is only tested. (src/access_transfers.stet)
- **An acceptance follows the technician's lists.** `damaged_ids` and `missing_ids` pass their check exactly when each id is in the transfer, and none is in both. A tablet that's listed as missing is never shown as arriving, or given a new school, slot or name. One that's listed as damaged is never shown in another condition. In the plan, a tablet that isn't working gives up all but its device licenses, and is given nothing. It's only tested that a missing tablet leaves its cart and is marked so, that the others do arrive, and that one which was damaged already stays so. (src/inspection.stet, src/arrivals.stet)
- **Readiness is exact.** A tablet is called ready exactly when it's working and has each app, each setting and any student that its classroom needs. All that it lacks is listed, and nothing else, and it lacks repair exactly when it's damaged. A setting counts if the tablet has it or inherits it, and what another tablet has never counts. (src/readiness.stet, src/checklist.stet)
- **Each setting comes from the last layer that has it.** (src/layers.stet)
- **Tablets' `last_students` aren't mixed up.** A damaged or missing tablet lists exactly the assignments that were found for it, and a working one has no list. Finding those that ended last is only tested. (src/tablets.stet)

### What else the database checks
- A tablet that isn't working has no shared seat and no student.
- A tablet or a cart moves only if the transfer that it's in has been accepted, and only to that transfer's school. Apart from that, a tablet can go missing and be found, but only at its own school.
- A transfer begins as pending, and ends only once. An existing cart or tablet can be put on offer only in a pending transfer.
- A transfer is accepted only in the name of the receiving school's technician, and only with its cart at that school. Each tablet has to be there too, or else missing at the sending school. Its outcome has to say which, is set only then, and never changes.
- A new app's name isn't another's, even in another case of A to Z or with spaces at either end.

These checks don't stop plain SQL from inserting a new tablet, or a new line with an outcome, into a transfer that has ended. No route does that.

### What's only tested
Every other rule is only tested. These are the broadest tests:
- Every route is tried as each kind of caller, to see who may read and change what, and that a school can't tell what another has bought. (src/access.tests)
- Generated transfers, with other changes between offer and acceptance, are compared with a plain model after each step. That covers names, slots, licenses, settings, conditions, needs, readiness, `last_students`, and which students keep a tablet. (src/model.tests, src/walks.tests)
- Requests are raced against each other, and an acceptance has to be all or nothing under crashes and retries. (src/races.tests)
- A tablet's assignments have to start and end in the order of their requests, even with the clock set back, or with two real servers racing. (src/history.tests, test/handing_back.py)
- Every route has to either read a query parameter or refuse it, and a refusal has to change nothing. (src/queries.tests)
- The health check has to follow the database through generated outages, and data that older builds saved has to go on working. (src/health.tests, src/upgrade.tests)
- The built server is run at the limits above, and mustn't fetch much more from the database than its replies need. An acceptance does read a missing tablet's licenses, to release them. (test/largest.py, test/reading.py)
