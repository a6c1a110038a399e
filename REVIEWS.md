# Reviews

## 2027-01-08, of ae8a8c4
One bug was found. No way was found to break the three rules in SPEC.md.

### Bug: `last_students` can leave out the student who had the tablet when it was lost or damaged
It takes a hand-back at nearly the same moment. The wrong answer then stays, with no warning.

**Input,** on one server:
1. Lincoln has 8 carts of 30 tablets. Ann and Bo share the first tablet of each. Maple's room needs 40 apps, and the district has plenty of seats for each.
2. Lincoln offers the carts to Maple. Maple's technician accepts all 8 at once, each with its first tablet in `missing_ids`.
3. Meanwhile Lincoln's teacher hands back Bo's share of each of those tablets, by one `DELETE /tablets/:id/students/:student_id` at a random moment in the first 1.5 s. Nobody hands back Ann's.
4. Once all are answered, Lincoln's technician sends `GET /tablets/:id` for each.

**Right answer:** Ann if the hand-back got 204, and Ann and Bo if it got 404. A 204 means that Bo's assignment ended before the acceptance took effect, since that ends every open one. So Ann's ended last, and the ticket and NOTES.md say to list her.

**What it did:** for 18 of 456 tablets, the hand-back got 204 and the list had Bo alone. The office would ask the student who gave the tablet back, and never the one who still had it. In the history, Ann's `ended_at` was up to 0.11 s before Bo's.

**Also seen:**
- With `PUT /tablets/:id/condition` and no acceptance. Ann keeps a tablet while three clients each lend it to another student and hand it back, in a loop, and it's marked damaged. Ann was left out in 65 of 400 tries. With one such client, or a single hand-back, she never was.
- Assignments whose `ended_at` is before their `started_at`, by under 1 ms. There were 8 in 11,507, after such loops ran on two servers while tablets were marked damaged or checked in as missing.

### For the owner to decide
These look deliberate, and follow from NOTES.md. Each was tried, and could hurt someone.
1. **No technician can say who had a tablet that's checked in damaged from another school.** The receiver gets `[]`, as if nobody had used it, and the sender gets 404. Only an admin is told, though the ticket gives technicians the list "whether it was marked so or checked in so". SPEC.md rules out telling the receiver. Should the sender be told?
2. **Removing a student points at an earlier one.** Ann hands a tablet back, it's damaged while Bo has it, and Bo is removed. It then lists Ann, and nothing says that someone had it after her. The ticket asks for this, but a student who changes schools may well be removed.
3. **A sending technician can delete a device's own license while the tablet is on offer,** even one that an admin recorded and the receiver saw in a preview. The tablet arrives without it.
4. **The district's seats can be stranded.** A cart took both of an app's seats to a room that doesn't need it, and the old school had none left. Only the new school or an admin can free them.
5. **Retiring a lost tablet erases the record of its loss.** The transfer that showed it as `missing` no longer lists it.
6. **A missing tablet can share its name with a working one,** once that takes its old slot.
7. **A tablet that's checked in as missing, and then turns up at the receiver, can't be added there,** even by an admin (409 `other_school` or `serial_taken`). The sender has to mark it found and offer it again.
8. **Teachers can read every setting of their tablets,** such as a `wifi.password` that an admin set.
9. **A receiver learns a little about the sender.** A preview lists the sender's licenses that are released. Accepting a tablet that had 30 students took 5.9 ms, and one that had none 4.6 ms (medians of 40).
10. **A rush of ordinary acceptances can get 503.** In a district of 45,000 tablets with 20 of the district's apps each, 20 carts of 30 were accepted at once. Two got 503 after 24 s. One cart of 100 alone took 0.9 s.

### Tried, with nothing wrong
- Odd text, huge numbers, bad cursors, empty and repeated parameters, and misspelled fields. Acceptances by strangers and the wrong roles, and repeats with a key.
- 4,800 random requests among three schools, with 169 acceptances. Each preview matched its acceptance, and each acceptance matched what was saved. After each change, `last_students` and readiness matched the paged history, licenses and settings.
- Ten clients sending random requests to two servers for 90 s, one of them killed every 5 s. There was no 5xx, oversold license or tablet left on offer.
- That district of 45,000 tablets, with 450,000 past assignments. Each page that was tried took under 0.6 s.
- Two limits in NOTES.md weren't reached on this machine. A cart of 100 tablets with 2,500 licenses each was accepted in 1 s, or 6 s if all were released. Eight of the largest acceptances at once all finished within 20 s.

### README.md's promises
- No claim says that a new tablet's slot comes from the list of free ones, that a repaired or found tablet is planned for, or that a missing one is taken out of its cart. Those are only tested.
- Two of the database's rules cover updates but not inserts. By plain SQL, it took a new line with an outcome in a canceled transfer, and a new tablet that names an accepted transfer. No route does either.

## 2027-01-08, of df135fc
A second review of the same code, looking where the first didn't. No new bug was found, and no way to break the three rules in SPEC.md. The bug above hasn't been fixed. README.md's list of what's proved wasn't checked again.

### For the owner to decide
Each was tried, and could hurt someone. None breaks a rule that's written down.
1. **An acceptance ignores `missing_ids` in its URL, which is where a preview takes it.** A preview with `?missing_ids=7` showed tablet 7 as missing. `POST /transfers/:id/accept?missing_ids=7`, with just `classroom_id` in the body, got 200 and recorded it as `arrived`, for good. Once the receiver marked it missing, its `last_students` was `[]` there, and the sender got 404. Unknown parameters are ignored on other routes too, so a preview with `missing_id=7` has it arrive, and `GET /tablets?classroom_id=` isn't filtered. An unknown field in a body gets 400. Should these?
2. **Marking the wrong tablet damaged can't be fully undone.** A teacher's one request frees its shared seats, and marking it working gives back only those for the classroom's apps. A seat that was assigned by hand, as for one student's own app, stayed off. Neither reply says which seats were freed.
3. **Changing only a classroom's apps drops its other needs.** `PUT /classrooms/:id/needs` with just `app_ids` cleared `settings` and `student`. A tablet that lacked both was then shown as ready. README.md calls those fields optional, and doesn't say that leaving them out clears them.
4. **`GET /healthz` says `ok` while the database can't be reached.** It still did after 15 s, though `GET /tablets` got 503. A monitor wouldn't notice the outage.
5. **A student's name can't be corrected.** The only way is to remove the student and add them again, which erases who had which tablet.
6. **A technician can't correct a mistyped serial.** If it's that of another school's new tablet, that school gets `serial_taken` and can't find the holder. An admin has to retire the first one.
7. **An admin can accept in a technician's name,** by issuing a new token for that account. `decided_by` then names the technician.
8. **A student's name in a `device` setting goes to the next school.** An admin set `lockscreen` to `Ann Lee`, and the receiving teacher read it after the transfer. The same text in a `local` setting was erased.

### Tried, with nothing wrong
- **Two writes at once.** All 496 pairs of 31 writes to the same tablets, seats, slots, students and offers, 3,472 races in all, in a small district and in one of 45,000 tablets. Each time, the statuses and the tablets' places, conditions, seats and students were those of running the two in one order or the other. Times weren't compared. A few deadlocked in Postgres, and were run again by the server.
- **Upgrades.** The builds of c53c2bd and 9676c3f each left an accepted and a pending transfer, and three copies of this build then started at once. Outcomes, `last_students` and a repeat with an old key were right, and the old builds refused to start again. The data also worked after a dump and a restore.
- **Database connections cut at random** during 931 offers and acceptances, each retried with its key. Each happened exactly once. Failures got 503, apart from one 500 whose retry worked.
- **Long histories.** A cart of 30 tablets with 3,240 past assignments each was accepted in 2.0 s, and one of 100 with 1,080 each in 2.4 s. With 150 students sharing each of 200 tablets, paging, `kept_student_ids` and `last_students` had all 150.
- **A busy day** in a district with 450,000 device licenses and 1.8 million past assignments: 100 teachers lending at once, 16 schools importing, 30 clients filling one cart, and 10 acceptances at once. No request failed or took over 1.3 s. In a small district, acceptances took under 0.8 s while four other schools kept changing the same licenses' seats.
- **Keys and odd input.** A key used again for another body, path or caller, after a refusal, and after its token was revoked. Settings named `null` or `1.0`, NUL and half a surrogate, repeated JSON fields, the longest readiness page in four-byte characters, and paging through transfers within one school. README.md's example works.
