const start = Moment.epoch()

// One stall ends in each second from the start.
fn stalls_of(lengths: [Gap]) -> Stalls {
  var stalls = Stalls {}
  for second, length in lengths { stalls.add(Stall { length, ended: start + second * 1s }) }
  stalls
}

test "the allowance takes two stalls, which may be equal" {
  expect stalls_of([]).allowance() == 0s
  expect stalls_of([9s]).allowance() == 0s
  expect stalls_of([9s, 9s]).allowance() == 9s
  expect stalls_of([5s, 9s, 3s, 7s]).allowance() == 7s
}

test "the seventeenth stall pushes out the first" {
  expect stalls_of([9s, 8s] + List.filled(14, 5s)).allowance() == 8s
  expect stalls_of([9s, 8s] + List.filled(15, 5s)).allowance() == 5s
}

test "a stall is dropped once it ended more than the memory ago" {
  var stalls = stalls_of([9s, 8s, 5s])
  stalls.drop_old(start + 1h, 1h)
  expect stalls.allowance() == 8s

  stalls.drop_old(start + 1h + 1us, 1h)
  expect stalls.allowance() == 5s
}
