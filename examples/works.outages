// Planned work in March
B [until 2027-03-06 14:00]: door fault
B, E3 [from 2027-03-06 22:00 until 2027-03-07 05:00]: rope change
A [daily from 23:30 until 05:45]: locked at night
