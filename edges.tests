import ./speech
import ./states { Span }

fn edges_of(voice: [i16], gap: Span, rate: SampleRate) -> List<Edge> {
  samples = speech.with_hiss(voice, 20)
  hiss = samples[gap.start..gap.end]
  [Edge.before(samples[..gap.start], hiss, rate), Edge.after(samples[gap.end..], hiss, rate)]
}

test "a cut is abrupt wherever in the period it falls, and a fade never is" {
  start: Size = 1600 + each(0..128)
  gap = Span { start, end: start + 640 }
  var voice = speech.hum(16_000, 125.0)
  faded = speech.with_pause(voice, gap, each(80, 320))
  expect edges_of(faded, gap, 16_000).all(edge => not edge.is_abrupt())

  voice[gap.start..gap.end].fill(0)
  expect edges_of(voice, gap, 16_000).all(edge => edge.is_abrupt() and not edge.is_burst(10))
}

test "noise is abrupt unless it fades" {
  gap = Span { start: 2000, end: 3000 }
  noise = speech.with_hiss(List.filled(5000, i16(0)), 5000)
  fade: Size = each(1, 240)
  edges = edges_of(speech.with_pause(noise, gap, fade), gap, 48_000)
  expect edges.all(edge => edge.is_abrupt() == (fade == 1))
}

test "noise in a pause is a burst, and the start of a word isn't" {
  gap = Span { start: 2300, end: 3000 }
  var word = speech.with_pause(speech.hum(48_000, 140.0), Span { start: 0, end: 2000 }, 480)
  word[gap.start..].fill(0)
  expect not edges_of(word, gap, 48_000)[0].is_burst(10)

  var noise = List.filled(4000, i16(0))
  speech.add_click(edit noise, 2000, 300, 8000)
  expect edges_of(noise, gap, 48_000)[0].is_burst(10)
}
