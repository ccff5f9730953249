// Compares the detector with a slow, plain model, which is written from docs/scores.md and NOTES.md
// and shares no code with it. The model counts in microseconds.

import quietpeer { Detector, Settings, Suspicion }
import random

const five_minutes = 300_000_000

type ModelPeer {
  settings: Settings,
  last_heard: Int,
  run: u64?,
  restarts: Int = 0,
  // Every gap that was ever learned. The window is the end of this.
  learned: List<Int> = [],
  backlog_ends: Int,
  // The length of each stall that's remembered, and when it ended.
  stalls: List<(Int, Int)> = [],
  // Its score when the tiny delay last changed in this silence. The model isn't asked about a time
  // before that.
  reached: Int = 0,
}

fn ModelPeer.new(settings: Settings, at: Int, run: u64?) -> ModelPeer {
  ModelPeer {
    settings,
    last_heard: at,
    run,
    backlog_ends: at + min(settings.expected_spacing.micros(), five_minutes),
  }
}

fn ModelPeer.is_newcomer(self) -> Bool { @learned.size < 10 }

// Returns the usual spacing, the longest spacing and the spread.
fn ModelPeer.spacings(self) -> (Int, Int, Int) {
  expected = @settings.expected_spacing.micros()
  var kept = @learned.last_items(@settings.window).sorted()
  _ = kept.pop()

  usual = if kept.is_empty() { expected } else { kept.sum() / kept.size }
  var longest = kept.last() else 0
  if @is_newcomer() { longest = max(longest, max(2 * usual, 2 * expected)) }

  (usual, longest, longest - usual + max(usual / 2, @settings.tiny_delay.micros()))
}

fn ModelPeer.hear(edit self, at: Int, run: u64?) {
  gap = at - @last_heard
  if gap <= 0 { return }
  @last_heard = at
  @reached = 0

  is_restart = @run is some(was) and run is some(now) and was != now
  is_outage = run is not none
    and run == @run
    and gap > @settings.longest_stall.micros()
    and gap > 4 * @settings.expected_spacing.micros()
  (usual, longest, spread) = @spacings()
  is_stall = run is not none and run == @run and not is_outage and gap - longest >= 2 * spread
  if is_restart { @restarts += 1 }
  @run = run

  @stalls.retain(((_, ended)) => at - ended <= @settings.stall_memory.micros())
  if is_stall { @stalls.push((gap, at)) }
  @stalls = copy @stalls.last_items(16)

  pace = if @is_newcomer() { max(usual, @settings.expected_spacing.micros()) } else { usual }
  is_in_a_run = gap < pace / 2 and @learned.last() is some(previous) and previous < pace / 2
  if is_in_a_run and at <= @backlog_ends { return }

  if not is_restart and not is_outage { @learned.push(min(gap, longest + 2 * spread)) }
  @backlog_ends = max(@backlog_ends, at + min(gap, five_minutes))
}

fn ModelPeer.suspicion(self, now: Int) -> Suspicion {
  (usual, longest, spread) = @spacings()
  silence = max(now - @last_heard, 0)
  allowance = @stalls.sorted().reversed().get(1)?.0 else 0
  Suspicion {
    score: max(max(silence - max(longest, allowance), 0) * 1000 / spread, @reached),
    silence: silence * 1us,
    usual_spacing: usual * 1us,
    longest_spacing: longest * 1us,
    is_newcomer: @is_newcomer(),
    stall_allowance: allowance * 1us,
    restarts: @restarts,
  }
}

type Name = ash | birch

// A detector and its model, which are compared after every call.
type Pair { settings: Settings, detector: Detector, model: Map<Name, ModelPeer> = Map() }

fn Pair.new(settings: Settings) -> Pair { Pair { settings, detector: Detector.new(settings) } }

fn Pair.beat(edit self, name: Name, gap: Int, run: u64? = none) {
  at = (@model.get(name)?.last_heard else 0) + gap
  moment = Moment.epoch() + at * 1us
  if run is none {
    @detector.heartbeat(name.name, moment)
  } else {
    @detector.heartbeat_with_run(name.name, moment, run)
  }

  @model.get_or_insert(name, ModelPeer.new(@settings, at, run)).hear(at, run)
  @compare(at + 7 * gap)
}

fn Pair.forget(edit self, name: Name, now: Int = 0) {
  expect @detector.forget(name.name) == (@model.swap_remove(name) is not none)
  @compare(now)
}

fn Pair.set_tiny_delay(edit self, tiny_delay: Duration, now: Int) {
  moment = Moment.epoch() + now * 1us
  if tiny_delay < 1ms {
    expect @detector.set_tiny_delay(tiny_delay, moment) fails :tiny_delay_under_1ms
    return
  }

  @detector.set_tiny_delay(tiny_delay, moment)
  @settings.tiny_delay = tiny_delay
  for _, edit known in @model {
    known.reached = known.suspicion(now).score
    known.settings.tiny_delay = tiny_delay
  }
}

fn Pair.compare(self, now: Int) {
  moment = Moment.epoch() + now * 1us
  reports = @detector.reports(moment)
  expect reports.size == @model.size

  for name in Name.all {
    expected = @model.get(name)?.suspicion(now)
    expect @detector.suspicion(name.name, moment) == expected
    expect reports.first_where(report => report.name == name.name.bytes)?.suspicion == expected
  }
}

// Gaps in hundredths of the expected spacing: overtaken and duplicate heartbeats, backlogs, both
// sides of half the pace, jitter, lost heartbeats and outages. Being round, they often tie.
const hundredths = [-100, 0, 1, 10, 25, 49, 50, 51, 90, 100, 100, 100, 150, 200, 400, 900, 50_000]

test "the detector agrees with a plain model" (seed: Int) {
  var rng = random.new(seed)
  for window in [10, 13, 120] {
    expected_spacing = [100us, 20ms, 1s, 1m][rng.below(4)]
    tiny_delay = [1ms, 100ms, 3s][rng.below(3)]
    var pair = Pair.new(Settings { expected_spacing, tiny_delay, window })

    // Runs are mostly short, so that newcomers meet every kind of gap. A few fill the window.
    for _ in 0..30 {
      name = Name.all[rng.below(2)]
      if rng.chance(0.1) { pair.forget(name) }

      gap = expected_spacing.micros() / 100 * hundredths[rng.below(hundredths.size)]
      times = if rng.chance(0.1) { window } else { 1 + rng.below(3) }
      for _ in 0..times { pair.beat(name, gap) }
    }
  }
}

const runs: List<u64?> = [none, 0, 1, u64.max_value()]

test "it agrees when heartbeats have run numbers too" (seed: Int) {
  var rng = random.new(seed)
  for window in [10, 13, 40] {
    expected_spacing = [100us, 20ms, 1s, 1m][rng.below(4)]
    tiny_delay = [1ms, 100ms, 3s][rng.below(3)]
    longest_stall = expected_spacing * [0, 8, 9, 500][rng.below(4)]
    stall_memory = expected_spacing * [0, 9, 100, 100_000][rng.below(4)]
    var pair =
      Pair.new(Settings { expected_spacing, tiny_delay, window, longest_stall, stall_memory })

    var run: u64? = 1
    for _ in 0..60 {
      name = if rng.chance(0.1) { Name.birch } else { Name.ash }
      if rng.chance(0.03) { pair.forget(name) }

      gap = expected_spacing.micros() / 100 * hundredths[rng.below(hundredths.size)]
      times = if rng.chance(0.1) { window } else { 1 + rng.below(3) }
      for _ in 0..times {
        if rng.chance(0.1) { run = runs[rng.below(runs.size)] }
        pair.beat(name, gap, run)
      }
    }
  }
}

// The runs above are too busy to gather 16 stalls.
test "it agrees about a quiet link with many stalls" (seed: Int) {
  var rng = random.new(seed)
  var pair = Pair.new(Settings { window: 10, stall_memory: [2m, 7m, 1h][rng.below(3)] })
  for _ in 0..40 {
    for _ in 0..8 + rng.below(5) { pair.beat(:ash, 1_000_000, 1) }
    pair.beat(:ash, (2 + rng.below(32)) * 1_000_000, if rng.chance(0.9) { 1 } else { 2 })
  }
}

const tiny_delays = [-1s, 999us, 1ms, 100ms, 700ms, 2s, 3s, 1m]

// Both peers are on one clock here, so one is often far into a silence when the change comes.
test "it agrees when the tiny delay keeps changing" (seed: Int) {
  var rng = random.new(seed)
  var pair = Pair.new(Settings { window: 13 }), now = 0
  for _ in 0..60 {
    name = Name.all[rng.below(2)]
    if rng.chance(0.03) { pair.forget(name, now) }

    gap = 10_000 * max(hundredths[rng.below(hundredths.size)], 0)
    run: u64? = if rng.chance(0.2) { runs[rng.below(runs.size)] } else { 1 }
    steady = List.filled(if rng.chance(0.2) { 13 } else { 0 }, 1_000_000)
    for wait in steady + [gap] {
      now += wait
      pair.beat(name, now - (pair.model.get(name)?.last_heard else 0), run)
    }

    for _ in 0..rng.below(4) {
      now += rng.below(3_000_000)
      pair.set_tiny_delay(tiny_delays[rng.below(tiny_delays.size)], now)
      pair.compare(now)
      pair.compare(now + rng.below(20_000_000))
    }
  }
}
