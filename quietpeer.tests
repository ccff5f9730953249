const start = Moment.epoch()

test "each bad setting is refused" {
  expect Detector.new(Settings {
    expected_spacing: each(0s, -1s),
  }) fails :expected_spacing_not_positive

  expect Detector.new(Settings { tiny_delay: 999us }) fails :tiny_delay_under_1ms
  expect Detector.new(Settings { window: 9 }) fails :window_too_small
}

test "the smallest settings are accepted" {
  detector = Detector.new(Settings { expected_spacing: 1us, tiny_delay: 1ms, window: 10 })
  expect detector.reports(start).is_empty()
}

test "each peer is reported with its own spacing" {
  var detector = Detector.new(default_settings())
  for second in 0..=20 { detector.heartbeat("ash", start + second * 1s) }
  for second in 14..=20 by 2 { detector.heartbeat("birch", start + second * 1s) }

  ash = Suspicion {
    score: 8000,
    silence: 5s,
    usual_spacing: 1s,
    longest_spacing: 1s,
    is_newcomer: false,
  }

  birch = Suspicion {
    score: 333,
    silence: 5s,
    usual_spacing: 2s,
    longest_spacing: 4s,
    is_newcomer: true,
  }

  now = start + 25s
  expect detector.suspicion("ash", now) == ash
  expect detector.suspicion("birch", now) == birch
  expect detector.suspicion("cedar", now) is none
  expect detector.reports(now).sorted_by(report => report.name[..]) == [
    Report { name: copy "ash".bytes, suspicion: ash },
    Report { name: copy "birch".bytes, suspicion: birch },
  ]
}

test "a forgotten peer comes back as a newcomer" {
  var detector = Detector.new(default_settings())
  for second in 0..=20 { detector.heartbeat("ash", start + second * 1s) }

  expect detector.forget("ash")
  expect not detector.forget("ash")
  expect detector.reports(start + 21s).is_empty()

  detector.heartbeat("ash", start + 21s)
  expect detector.suspicion("ash", start + 21s)?.is_newcomer == true
}
