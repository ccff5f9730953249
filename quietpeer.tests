const start = Moment.epoch()

test "each bad setting is refused" {
  expect Detector.new(Settings {
    expected_spacing: each(0s, -1s),
  }) fails :expected_spacing_not_positive

  expect Detector.new(Settings { tiny_delay: 999us }) fails :tiny_delay_under_1ms
  expect Detector.new(Settings { window: 9 }) fails :window_too_small
  expect Detector.new(Settings { longest_stall: -1us }) fails :longest_stall_negative
  expect Detector.new(Settings { stall_memory: -1us }) fails :stall_memory_negative
}

test "the smallest settings are accepted" {
  detector = Detector.new(Settings {
    expected_spacing: 1us,
    tiny_delay: 1ms,
    window: 10,
    longest_stall: 0s,
    stall_memory: 0s,
  })

  expect detector.reports(start).is_empty()
}

test "the defaults are those in the README" {
  expect default_settings() == Settings {
    expected_spacing: 1s,
    tiny_delay: 100ms,
    window: 150,
    longest_stall: 30s,
    stall_memory: 1h,
  }
}

test "a newcomer is given the caller's expected spacing" {
  expected_spacing = each(1us, 30ms, 24h)
  var detector = Detector.new(Settings { expected_spacing })
  detector.heartbeat("ash", start)
  expect detector.suspicion("ash", start)?.usual_spacing == expected_spacing
}

test "a lateness of the caller's tiny delay scores one point" {
  tiny_delay = each(1ms, 30ms, 24h)
  var detector = Detector.new(Settings { expected_spacing: 1ms, tiny_delay })
  for beat in 0..=10 { detector.heartbeat("ash", start + beat * 1ms) }
  expect detector.suspicion("ash", start + 11ms + tiny_delay)?.score == 1000
}

test "a gap is remembered for just as long as the caller's window" {
  window = each(10, 37, 250)
  var detector = Detector.new(Settings { window })

  // Two long gaps end at the start, and count until the first of them leaves.
  for beat in -2..=0 { detector.heartbeat("ash", start + beat * 3s) }
  for second in 1..=window - 2 { detector.heartbeat("ash", start + second * 1s) }
  expect detector.suspicion("ash", start)?.longest_spacing == 3s

  detector.heartbeat("ash", start + (window - 1) * 1s)
  expect detector.suspicion("ash", start)?.longest_spacing == 1s
}

test "each peer is reported with its own spacing" {
  var detector = Detector.new(default_settings())
  for second in 0..=20 { detector.heartbeat("ash", start + second * 1s) }
  for second in 14..=20 by 2 { detector.heartbeat("birch", start + second * 1s) }

  ash = Suspicion {
    score: 8000,
    silence: 5s,
    usual_spacing: 1s,
    longest_spacing: 1s,
    is_newcomer: false,
  }

  birch = Suspicion {
    score: 333,
    silence: 5s,
    usual_spacing: 2s,
    longest_spacing: 4s,
    is_newcomer: true,
  }

  now = start + 25s
  expect detector.suspicion("ash", now) == ash
  expect detector.suspicion("birch", now) == birch
  expect detector.suspicion("cedar", now) is none
  expect detector.reports(now).sorted_by(report => report.name[..]) == [
    Report { name: copy "ash".bytes, suspicion: ash },
    Report { name: copy "birch".bytes, suspicion: birch },
  ]
}

test "a forgotten peer comes back as a newcomer" {
  var detector = Detector.new(default_settings())
  for second in 0..=20 { detector.heartbeat("ash", start + second * 1s) }

  expect detector.forget("ash")
  expect not detector.forget("ash")
  expect detector.reports(start + 21s).is_empty()

  detector.heartbeat("ash", start + 21s)
  expect detector.suspicion("ash", start + 21s)?.is_newcomer == true
}
