import ./testing/towns { day_of, waiting_town }

test "a timetable shows the load, the waiting and the lateness" {
  town = waiting_town()
  expect timetable(day_of(town, "+2 -2", "+1 -1"), :you, town.jobs[1]) == """
       Miles  To  Time         Work               Aboard
    *      2  E3  08:08-08:12  load 2 Baptiste         1
    *      1  E4  10:08-10:12  unload 2 Baptiste       0  waits 112 min at the door, 12 min late
           1  E5  10:16        home

    """
}
