import ./speech

test "a short dropout is mended, and a long one is reported and left alone" {
  original = speech.vowel(16_000, 2)
  var damaged = copy original
  damaged[800..880].fill(0)
  damaged[2000..2400].fill(0)

  var samples = copy damaged
  expect repair(edit samples, default_settings(16_000)) == [
    Damage { start: 800, length: 80, kind: :dropout, outcome: :mended, is_capped: false },
    Damage { start: 2000, length: 400, kind: :dropout, outcome: :too_long, is_capped: false },
  ]
  expect samples[..800] == damaged[..800] and samples[880..] == damaged[880..]
  expect speech.improvement(original[..2000], damaged[..2000], samples[..2000]) > 10.0
}

test "an empty recording has no damage" {
  var samples = List<i16>()
  expect repair(edit samples, default_settings(48_000)).is_empty()
}

test "settings that are out of range are refused" {
  var samples: List<i16> = [1, 2, 3]
  usual = default_settings(48_000)
  expect repair(edit samples, default_settings(each(-1, 0, 7_999, 384_001))) fails :sample_rate
  expect repair(edit samples, Settings { ..usual, max_length: -1 }) fails :max_length
}
