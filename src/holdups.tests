import ./testing/towns { day_of, holdup_town }

test "a holdup adds only the part of a delay that's after the window" {
  // Taking job 3 on the way to job 1 moves the end of Ox's unloading from 08:52 to 09:00.
  (due, added_fines): (Int, List<Int>) = each((540, []), (539, [2]), (532, [16]), (500, [16]))
  town = holdup_town(ox_due: due)
  before = day_of(town, you: "+1 -1", ox: "+2 -2")
  after = day_of(town, you: "+3 -3 +1 -1", ox: "+2 -2")
  expect holdups(before, after, :ox) == added_fines.map(added_fine => {
    Holdup { firm: :ox, job: town.jobs[1], ended: 532, ends: 540, added_fine }
  })

  expect holdups(before, after, :swift).is_empty()
}
