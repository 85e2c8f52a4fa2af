test "a town has a full list of jobs, none of them at a yard" (seed: u64) {
  var rng = random.new(seed)
  jobs = draw_town(edit rng).jobs
  expect jobs.size == 12
  for job in jobs {
    expect Firm.all.all(firm => firm.yard != job.from and firm.yard != job.to)
    expect job.due - job.ready >= 8 * job.rooms + 4 * miles_between(job.from, job.to) + 20
  }
}

test "about half of the households wait for another to leave" {
  var waiting = 0
  for seed in 0..100 {
    var rng = random.new(seed)
    drawn = draw_town(edit rng)
    waiting += drawn.jobs.count(job => drawn.tenant(job.to) is not none)
  }

  expect 450 <= waiting <= 650
}
