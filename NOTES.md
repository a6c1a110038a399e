# Notes

## Open questions
- **Do the district's licenses count as "local"?** Here they do, second: a tablet gets one of its school's seats, and the district's if those have run out. No school has a quota on the district's.
- **Should a transfer free a license that the new classroom doesn't need?** Here it releases only what must stay behind. The technician can then free the rest, a cart at a time.
- **May a school see its own past students on a tablet that comes back to it?** Here it may not, since it's then the receiving school. Nor does it see them while the tablet is away. An admin does.
- **Should a shortage of licenses stop a transfer?** Here it doesn't. The tablets arrive, and are shown as lacking those apps.
- **How private are a school's purchases?** Here another school can't look them up. But a preview or an acceptance lists the sender's licenses that it releases, and the gaps between ids show how many licenses, or students, the other schools have added.
- **Does the time that an acceptance takes have to be private?** Here it isn't. Sealing 30 students adds about 2 ms to 20, which is about as much as it varies anyway. Later reads show no difference.
- **May a technician remove a device's own license?** Here they may, even one that an admin or another school recorded, and even while the tablet is on offer. It then arrives without it.
- **Should there be a limit on a tablet's licenses?** Here there's none, and a preview or an acceptance lists them all. For 100 tablets with about 2,400 each, that runs out of time and gets 500. The sender then has to offer fewer, or release some.
- **How many of the largest transfers have to be accepted at once?** Those that draw on the same licenses take turns. With 100 tablets and 200 apps in each, four finish within the 30 s that a request has. Others get 503, change nothing, and can be sent again.

## Rules that must always hold
1. A school's licenses never leave that school.
2. Assigned licenses never outnumber those purchased.
3. Every cart slot holds at most one tablet.
4. The receiving school never sees which students used a tablet before it arrived, nor whether any did, nor how many.
5. Nothing moves until the receiving school's technician accepts, and then all of it moves, once.
6. A transfer never costs a tablet a license that may go with it.
7. A teacher is never told that a tablet is ready while it lacks something.

## Other rules
- A tablet is in at most one pending transfer, and can't be retired during it. A cart that's on offer takes no more tablets.
- A tablet that's on offer can still be given students, licenses and settings. What goes with it is worked out when it's accepted, so a preview reserves nothing.
- A transfer's tablets are all from one school. Loose tablets are refused as a whole if the cart has too few free slots, or if one of them is in that cart already.
- Loose tablets take the lowest free slots, in the order of their old carts and slots. If seats run short, the lower slots get them.
- An owner has one license for an app, and buying more raises its `purchased`. That can't be lowered below what's assigned, and a shared license can't be removed while it's assigned.
- A tablet holds one license for an app. A device's own license has one seat, is always assigned, and frees any other seat that the tablet had for that app.
- Several students may share a tablet, and a student may have several. Both have to be at the same school.
- A student who changes classrooms keeps their tablets, but no longer counts toward their readiness in the old classroom. A student can't change schools: the new school adds them afresh.
- A tablet's assignments are listed oldest first, and have no id, since that would count the hidden ones.
- Removing a student erases their assignments. Retiring a tablet frees its slot and seats, and erases its own licenses, its assignments and its lines in past transfers.
- A classroom has at most one teacher, who sees only the students that have a tablet now. Setting the teacher with no `teacher_id` leaves it with none.
- Teachers can read every setting of their tablets, so settings aren't a place for secrets.
- Serial numbers are stored in capitals and are unique in the district, so a school can learn that one is registered elsewhere.
- A school's code, a classroom's code, a cart's size and an account's role and school never change.
