# Notes

## Open questions
- Should an empty `limit`, as in `GET /tablets?limit=`, count as left out too? It has always got 400, and it's the one exception to that part of rule 13.

## Rules that must always hold
1. A school's licenses never leave that school.
2. Assigned licenses never outnumber those purchased.
3. Every cart slot holds at most one tablet, and every tablet that isn't missing has a slot to itself.
4. The receiving school never sees which students used a tablet before it arrived, nor whether any did, nor how many. That goes for `last_students` too, and for a school's own past students on a tablet that has left and come back. Only an admin sees all of a tablet's history.
5. No tablet or cart is transferred until the receiving school's technician accepts, and then all that isn't missing moves, once.
6. A transfer never costs a working tablet a license that may go with it.
7. A teacher is never told that a tablet is ready while it lacks something.
8. A tablet that isn't working never holds a shared seat (a school's or the district's) or a student, and is never called ready. It gives those up as it stops working, whether it's marked so or checked in so. That costs it none of its device licenses, its own settings or its history, and it may be given more device licenses and settings.
9. A tablet that didn't arrive never becomes the receiving school's, unless it was that school's already.
10. `last_students` never names a student who didn't have that tablet, or who has been removed.
11. A tablet shows a caller the same `last_students` in a list as it does by itself.
12. A tablet that stops working while students have it lists exactly those students, to those who may see them, whatever else was being sent at that moment.
13. No request succeeds with one of its query parameters ignored, apart from `GET /healthz`. A parameter that a route takes, sent with an empty value, counts as left out, except that an empty `limit` gets 400.
14. A classroom loses a need only by a request that sends that field.

## Other rules

### Offers
- A tablet is in at most one pending transfer, and can't be retired or marked missing during it. It may be damaged or repaired, and be given students, licenses and settings. What goes with it is worked out when it's accepted, so a preview reserves nothing.
- A transfer's tablets are all from one school, and offering a missing one gets 409 `missing`. A cart that's on offer takes no more tablets.

### Acceptances
- Loose tablets take the lowest free slots, in the order of their old carts and slots. They're refused as a whole if the cart has too few free slots for those that arrive, or if one of them is in that cart already, even one that's listed as missing.
- An id in `damaged_ids` or `missing_ids` that isn't in the transfer, or is in both, gets 400. One that's twice in the same list counts once.
- A tablet that's listed as damaged, or was damaged already, arrives damaged. The reply lists its shared seats as released, and the classroom's apps that it lacks as missing.
- The reply's `tablets` has only those that arrive. It lists the others in `missing_ids`, ascending, and says nothing else of them. Any number may be missing, and if all of a cart's are, the cart arrives empty.
- A tablet's `outcome` in a transfer is null unless that was accepted, and then never changes.

### Licenses
- An owner has one license for an app, and buying more raises its `purchased`. That can't be lowered below what's assigned, and a shared license can't be removed while it's assigned.
- A tablet holds one license for an app, and may hold them for any number of apps. A device's own license has one seat, is always assigned, and frees any other seat that the tablet had for that app.
- A technician may remove a device's own license, even one that an admin or another school recorded, and even while the tablet is on offer. It then arrives without it.
- A tablet gets one of its school's seats, and the district's if those have run out. No school has a quota on the district's.
- A shortage of seats doesn't stop a transfer. The lower slots get them, and the other tablets arrive lacking those apps. Seats that damaged and missing tablets free count too, whatever their slots, wherever the license may be used.
- A working tablet takes along even the licenses that its new classroom doesn't need. The technician can then free those, a cart at a time.

### A tablet's condition
- A manager may set any condition. The classroom's teacher gets 403 for any but `damaged`, even if the tablet has it. Setting the condition that a tablet has changes nothing.
- Asking for a shared seat or a student against rule 8 gets 409 `not_working`, ahead of any other 409. Assign-licenses passes over such a tablet, and leaves it out of `still_missing`. Readiness says that a damaged one lacks `repair`, and lists the rest of what it lacks.
- A missing tablet keeps its school and its name, and an admin can retire it. No teacher sees it, and it inherits the district's and its school's settings, but no classroom's.
- A missing tablet that's found needs a `cart_id`, and at any other time that gets 400. It takes the cart's lowest free slot, and is renamed. The cart has to be at its own school (404, or `other_school` for an admin), not on offer (`in_transfer`) and with room (`no_room`), in that order.
- A tablet that becomes working gets seats for its classroom's apps at once, as far as there are any. Its students don't come back.

### Students and their assignments
- Several students may share a tablet, and a student may have several. Both have to be at the same school.
- A student who changes classrooms keeps their tablets, but no longer counts toward their readiness in the old classroom. A student can't change schools: the new school adds them afresh.
- A teacher sees only the students that have a tablet now. A technician also sees those who have had it since it last came from another school, even while it's missing. Assignments are listed oldest first, and have no id, since that would count the hidden ones.
- `last_students` is in the order of `student_id`. It comes from the assignments that remain and that the caller may see, however long ago and for whatever reason they ended, and is empty if there are none.
- A tablet's starts and ends are in the order in which they took effect, and two ends are equal only if one request made both. Each is the database's time, or a microsecond after the tablet's last if that's later. By rule 4, that leaves out times from before it came from another school. So if the database's clock is set back to before that transfer, an admin can see the two schools' assignments out of order, in `last_students` too.
- Removing a student erases their assignments.

### What isn't private
- A school can't look up another's purchases. But a preview or an acceptance lists the sender's licenses that the arriving tablets release, and the gaps between ids show how many licenses, or students, the other schools have added.
- The time that an acceptance takes isn't private, and grows with the assignments that it hides.
- Serial numbers are stored in capitals and are unique in the district, so a school can learn that one is registered elsewhere.
- Teachers can read every setting of their tablets, so settings aren't a place for secrets.

### Other records
- Retiring a tablet frees its slot and seats, and erases its own licenses, its assignments and its lines in past transfers.
- A classroom has at most one teacher. Setting the teacher with no `teacher_id` leaves it with none.
- A school's code, a classroom's code, a cart's size and an account's role and school never change.

### Requests
- The 400 for a query parameter that a route doesn't take comes after a 401, and ahead of a 403 for the caller's role or a 404 for an id. If there are several, it names the first.
- A request has 30 s. Acceptances that draw on the same licenses take turns, and one that runs out of time as it waits gets 503, changes nothing, and can be sent again.
- A preview or an acceptance reads all of its tablets' licenses. If it runs out of time on that work it gets 500, and the sender has to offer fewer tablets, or release some licenses.
