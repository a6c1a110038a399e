# Notes

## Rules that must always hold
1. A school's licenses never leave that school.
2. Assigned licenses never outnumber those purchased.
3. Every cart slot holds at most one tablet.
4. The receiving school never sees which students used a tablet before it arrived.
5. Nothing moves until the receiving school's technician accepts, and then all of it moves, once.
6. A transfer never costs a tablet a license that may go with it.
7. A teacher is never told that a tablet is ready while it lacks something.
