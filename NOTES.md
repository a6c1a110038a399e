# Notes

## Open questions
- Does rule 13 cover a filter that's sent empty, as in `GET /tablets?cart_id=`? For now it means no filter, as an empty `after` means the first page and an empty `missing_ids` means no tablets.

## Rules that must always hold
1. A school's licenses never leave that school.
2. Assigned licenses never outnumber those purchased.
3. Every cart slot holds at most one tablet, and every tablet that isn't missing has a slot to itself.
4. The receiving school never sees which students used a tablet before it arrived, nor whether any did, nor how many.
5. No tablet or cart is transferred until the receiving school's technician accepts, and then all that isn't missing moves, once.
6. A transfer never costs a working tablet a license that may go with it.
7. A teacher is never told that a tablet is ready while it lacks something.
8. A tablet that isn't working never holds a shared seat or a student, and is never called ready.
9. A tablet that didn't arrive never becomes the receiving school's, unless it was that school's already.
10. `last_students` never names a student who didn't have that tablet, or who has been removed.
11. A tablet shows a caller the same `last_students` in a list as it does by itself.
12. A tablet that stops working while students have it lists exactly those students, to those who may see them, whatever else was being sent at that moment.
13. No request succeeds with one of its query parameters ignored, apart from `GET /healthz`.
14. A classroom loses a need only by a request that sends that field.

## Other rules
- A tablet is in at most one pending transfer, and can't be retired or marked missing during it. It may be damaged or repaired. A cart that's on offer takes no more tablets.
- A tablet that's on offer can still be given students, licenses and settings. What goes with it is worked out when it's accepted, so a preview reserves nothing.
- A transfer's tablets are all from one school. Loose tablets are refused as a whole if the cart has too few free slots for those that arrive, or if one of them is in that cart already, even one that's listed as missing.
- Loose tablets take the lowest free slots, in the order of their old carts and slots. If seats run short, the lower slots get them.
- A tablet gets one of its school's seats, and the district's if those have run out. No school has a quota on the district's.
- A working tablet gives up only the licenses that must stay behind, even if its new classroom doesn't need the rest. The technician can then free those, a cart at a time.
- A shortage of licenses doesn't stop a transfer. The tablets arrive, and are shown as lacking those apps.
- A tablet may hold any number of licenses, and a preview or an acceptance reads them all. For 100 tablets with about 2,400 each, that runs out of time and gets 500. The sender then has to offer fewer, or release some.
- Acceptances that draw on the same licenses take turns. With 100 tablets and 200 apps in each, four finish within the 30 s that a request has. Others get 503, change nothing, and can be sent again.
- A school can't look up another's purchases. But a preview or an acceptance lists the sender's licenses that the arriving tablets release, and the gaps between ids show how many licenses, or students, the other schools have added.
- A school doesn't see its own past students on a tablet that has left it, even once the tablet has come back. An admin does.
- The time that an acceptance takes isn't private. Sealing 30 students adds about 2 ms to 20.
- A technician may remove a device's own license, even one that an admin or another school recorded, and even while the tablet is on offer. It then arrives without it.
- An owner has one license for an app, and buying more raises its `purchased`. That can't be lowered below what's assigned, and a shared license can't be removed while it's assigned.
- A tablet holds one license for an app. A device's own license has one seat, is always assigned, and frees any other seat that the tablet had for that app.
- Several students may share a tablet, and a student may have several. Both have to be at the same school.
- A student who changes classrooms keeps their tablets, but no longer counts toward their readiness in the old classroom. A student can't change schools: the new school adds them afresh.
- A tablet's assignments are listed oldest first, and have no id, since that would count the hidden ones.
- Their starts and ends are in the order in which they took effect, and two ends are equal only if one request made both. Each is the database's time, or a microsecond after the tablet's last if that's later. Times that an earlier build saved are left as they are, and may be out of order.
- By rule 4, a new time never depends on those from before the tablet came from another school. So if the database's clock is set back to before that transfer, an admin can see the two schools' assignments out of order, in `last_students` too.
- Removing a student erases their assignments. Retiring a tablet frees its slot and seats, and erases its own licenses, its assignments and its lines in past transfers.
- A classroom has at most one teacher, who sees only the students that have a tablet now. Setting the teacher with no `teacher_id` leaves it with none.
- Teachers can read every setting of their tablets, so settings aren't a place for secrets.
- Serial numbers are stored in capitals and are unique in the district, so a school can learn that one is registered elsewhere.
- A school's code, a classroom's code, a cart's size and an account's role and school never change.
- The 400 for a query parameter that a route doesn't take comes after a 401, and ahead of a 403 for the caller's role or a 404 for an id. If there are several, it names the first.

### A tablet's condition
- A tablet that stops working frees its school's and the district's seats, and its students' assignments end. It keeps its device licenses, its own settings and its history.
- Giving it a shared seat or a student gets 409 `not_working`, ahead of any other 409. It can still be given a device license or settings. Assign-licenses passes over it, and leaves it out of `still_missing`.
- A damaged tablet keeps its slot, and can be transferred. Readiness says that it lacks `repair`, and lists the rest of what it lacks.
- A missing tablet keeps its school and its name, and has no cart or slot. No teacher sees it, and it inherits the district's and its school's settings, but no classroom's. Offering it gets 409 `missing`. An admin can retire it.
- A manager may set any condition. The classroom's teacher may set only `damaged`, and gets 403 for another even if the tablet has it. Setting the condition that a tablet has changes nothing.
- A missing tablet that's found needs a `cart_id`, and at any other time that gets 400. It takes the cart's lowest free slot, and is renamed. The cart has to be at its own school (404, or `other_school` for an admin), not on offer (`in_transfer`) and with room (`no_room`), in that order.
- A tablet that becomes working gets seats for its classroom's apps at once, as far as there are any. Its students don't come back.

### Who last had a tablet
- `GET /tablets` and `GET /tablets/:id` give a manager `last_students` on each damaged or missing tablet. A working tablet, a teacher's replies and all other replies have no such field.
- It lists the student whose assignment ended last, however long ago and for whatever reason, or all who ended together, by ascending `student_id`. It's worked out from the assignments that remain, and is empty if there are none.
- By rule 4, a technician's list comes only from the time since the tablet last came from another school. So one that's checked in damaged from another school has an empty list there, just as if nobody had used it. An admin's list comes from all of its history.

### Checking in
- An id in `damaged_ids` or `missing_ids` that isn't in the transfer, or is in both, gets 400. One that's twice in the same list counts once.
- A tablet that's listed as damaged, or was damaged already, arrives damaged and is given no seats. The reply lists its shared seats as released, and the classroom's apps that it lacks as missing.
- One that's listed as missing becomes missing at the sending school, which keeps its local settings and still sees its past students. Any number may be missing. If all of a cart's are, the cart arrives empty.
- Seats that damaged and missing tablets free are available to the working ones in the same acceptance, whatever their slots, wherever the license may be used.
- The reply's `tablets` has only those that arrive. It lists the others in `missing_ids`, ascending, and says nothing else of them.
- A tablet's `outcome` in a transfer is null unless that was accepted, and then never changes. Acceptances from before there were outcomes show `arrived`.
