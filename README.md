# Tablets Changing Schools

A school district's HTTP service, on Postgres, that transfers tablets between classrooms and schools.
