const punctual = Rhythm { usual: 1s, longest: 1s }
const erratic = Rhythm { usual: 1s, longest: 2s }

test "the longest gap is set aside, wherever it is" {
  var gaps: List<Gap> = [900ms, 1s, 1100ms]
  gaps.insert(each(0..=3), 24h)
  expect Rhythm.of(gaps) == Rhythm { usual: 1s, longest: 1100ms }
}

test "a long gap that comes twice is ordinary" {
  expect Rhythm.of([1s, 4s, 1s, 4s]) == Rhythm { usual: 2s, longest: 4s }
}

test "a rhythm agrees with one that's worked out by sorting" (a: Gap, b: Gap, others: List<Gap>) {
  var gaps = others
  gaps.extend([a, b])
  kept = gaps.sorted().first_items(gaps.size - 1).map(gap => i128(gap.micros()))

  rhythm = Rhythm.of(gaps)
  expect rhythm.longest.micros() == kept[kept.size - 1]
  expect rhythm.usual.micros() == kept.sum() / kept.size
}

test "a score is zero until the peer is overdue, and then gains a point with each spread" {
  expect punctual.score(each(0s, 1s), 100ms) == 0
  expect punctual.score(1010ms, 100ms) == 20
  expect punctual.score(3500ms, 100ms) == 5 * point

  expect erratic.score(2s, 100ms) == 0
  expect erratic.score(3500ms, 100ms) == point
}

test "a fast peer's margin is the tiny delay" {
  expect Rhythm { usual: 10ms, longest: 10ms }.score(110ms, 100ms) == point
}

test "the longest possible silence has an exact score" {
  forever = (1 << 60) * 1us
  expect Rhythm { usual: 0s, longest: 0s }.score(forever, 1ms) == 1 << 60
}

test "an allowance puts off the score if it's over the longest spacing, and leaves the spread alone" {
  expect punctual.score(6s, 100ms, allowance: 6s) == 0
  expect punctual.score(8500ms, 100ms, allowance: 6s) == 5 * point
  expect erratic.score(3500ms, 100ms, allowance: 1500ms) == point
}
