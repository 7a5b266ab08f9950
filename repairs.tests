import ./answers { entries }
import ./speech

test "damage at the limit is mended, and one sample more is left alone" {
  original = speech.vowel(16_000, 1)
  var damaged = copy original, states = List.filled(original.size, State.intact)
  for (start, end) in [(1000, 1020), (1050, 1071), (1100, 1103)] {
    damaged[start..end].fill(0)
    states[start..end].fill(:dropout)
  }

  var samples = copy damaged
  expect entries(mend_damage(edit samples, states, 20, 16_000)) == [
    (1000, 20, :dropout, :mended),
    (1050, 21, :dropout, :too_long),
    (1100, 3, :dropout, :mended),
  ]
  expect samples[..1000] == damaged[..1000]
  expect samples[1020..1100] == damaged[1020..1100]
  expect samples[1103..] == damaged[1103..]
  expect speech.improvement(original[..1020], damaged[..1020], samples[..1020]) > 10.0
  expect speech.improvement(original[1100..], damaged[1100..], samples[1100..]) > 10.0
}

test "damage of two kinds that touches counts toward one limit" {
  var samples = speech.vowel(8_000, 1), states = List.filled(1600, State.intact)
  states[800..806].fill(:click)
  states[806..812].fill(:dropout)
  expect entries(mend_damage(edit samples, states, 10, 8_000)) == [(800, 12, :dropout, :too_long)]
}

test "damage with too little sound around it is reported and left alone" {
  var samples: List<i16> = [5, 9000, 7]
  expect entries(mend_damage(edit samples, [:intact, :click, :intact], 10, 8_000))
    == [(1, 1, :click, :no_context)]
  expect samples == [5, 9000, 7]
}

test "a click is mended even if there's too little sound for the dropout near it" {
  var samples = speech.vowel(8_000, 1)[..200].list(), states = List.filled(200, State.intact)
  states[40..42].fill(:click)
  states[70..150].fill(:dropout)
  states[153..155].fill(:click)
  expect entries(mend_damage(edit samples, states, 80, 8_000))
    == [(40, 2, :click, :mended), (70, 80, :dropout, :no_context), (153, 2, :click, :mended)]
}

test "a peak that would pass full scale is held there, and says so" {
  sign = each(1.0, -1.0)
  tone = List.filled_by(400, i => sign * 36_000.0 * (0.06 * F64(i - 200)).cos())
  var samples = tone.map(value => i16(value.to_int_clamped(-30_000, 30_000)))
  states = samples.map(sample => if sample.abs() == 30_000 { State.clipped } else { :intact })

  report = mend_damage(edit samples, states, 80, 8_000)
  expect report.any(
    damage => damage.start == 191 and damage.outcome == :mended and damage.is_capped
  )
  expect samples[200] == if sign > 0.0 { 32_767 } else { -32_768 }
}

test "a click or a dropout on a loud crest stops at full scale, and doesn't wrap around" {
  (sign, state) = (each(1.0, -1.0), each(State.click, :dropout))
  (height, is_capped) = each((32_000.0, false), (36_000.0, true))
  tone = List.filled_by(400, i => sign * height * (0.06 * F64(i - 200)).cos())
  var samples = tone.map(value => i16(value.to_int_clamped(-32_768, 32_767)))
  states = samples.map(sample => if Int(sample).abs() > 31_000 { state } else { :intact })
  for at, edit sample in samples {
    if states[at] != :intact { sample = 0 }
  }

  report = mend_damage(edit samples, states, 80, 8_000)
  crest = report.first_where(damage => damage.start <= 200 < damage.start + damage.length)
    else panic("it should be listed")
  expect crest.outcome == :mended and crest.is_capped == is_capped
  for at in crest.start..crest.start + crest.length {
    expect (F64(samples[at]) - tone[at].clamp(-32_768.0, 32_767.0)).abs() < 20.0
  }
}

expect replacement(100, :click, -7.0) == -7
expect replacement(100, :click, 1e30) == 32_767
expect replacement(100, :dropout, -32_769.0) == -32_768
expect replacement(100, :clipped, 150.0) == 150
expect replacement(100, :clipped, -150.0) == 100
expect replacement(-100, :clipped, -150.0) == -150
expect replacement(-100, :clipped, -99.0) == -100
