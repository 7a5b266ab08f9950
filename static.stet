// Finds static: a burst of noise that lasts too long to be found as a click, since a predictor
// would learn to expect it. It switches on and off at full strength, which a consonant doesn't.

import ./durations { SampleRate, max_burst_ms, samples_in }
import ./fades { is_faded }
import ./states { Span, State, mark_span, only_adds }
import ./steps

// How many blocks of a millisecond, on each side, the static is compared with.
const side_blocks = 12

// Static is this many times as rough as the sound on both sides of it.
const min_contrast = 8

// The blocks of a steady sound stay within this factor of one another, apart from a stray one.
const max_spread = 3

// Dither of a step either way is no rougher than this.
const max_dither = 2

// Static is marked in whole blocks, along with the block on each side that it may have begun or
// ended in.
pub fn mark_static(samples: [i16], edit states: [State], rate: SampleRate) {
  require states.size == samples.size
  claim only_adds(old states, states, :click)

  block = samples_in(1, rate)
  levels: List<steps.Roughness> = List.filled_by(
    samples.size / block,
    i => steps.roughness(samples[i * block..].first_items(block)),
  )
  is_lost = List.filled_by(levels.size, i => states[i * block] == :dropout)
  var first = side_blocks + 1
  while first + 1 < levels.size {
    // The first block may be only partly static, so half the contrast is enough to look further.
    if not stands_above(2 * levels[first], levels[..first - 1].last_items(side_blocks)) {
      first += 1
      continue
    }

    onset = max(levels[first], levels[first + 1])
    var end = first + 1
    while levels[end..].first_items(2).any(level => max_spread * level >= onset) { end += 1 }
    burst = Span { start: first * block, end: end * block }
    if is_static(levels, is_lost, Span { start: first, end })
        and steps.is_noise(samples[burst.start..burst.end])
        and not is_faded(samples, burst, rate) {
      mark_span(edit states, Span { start: (first - 1) * block, end: (end + 1) * block }, :click)
      first = end
    }

    first += 1
  }
}

// Whether `level` is far above three quarters of a side.
fn stands_above(level: Int, side: [steps.Roughness]) -> Bool {
  4 * side.count(other => level >= min_contrast * other) >= 3 * side_blocks
}

fn is_static(levels: [steps.Roughness], is_lost: [Bool], run: Span) -> Bool {
  require run.start >= 2, is_lost.size == levels.size

  if run.size() < max_burst_ms - 2 or run.end + side_blocks >= levels.size { return false }

  // An export may dither the silence at its ends, and then all that's between them stands out.
  outside = [levels[..run.start - 1], levels[run.end + 1..]]
  if outside.all(side => side.all(level => level <= max_dither)) { return false }
  typical = median(levels[run.start..run.end])

  // Any sound stands above a dropout, so each side is the sound beyond it.
  last_before = is_lost[..run.start - 1].find_last_where(lost => not lost) else return false
  first_after = is_lost[run.end + 1..].find(false) else return false
  before = levels[..last_before + 1].last_items(side_blocks)
  after = levels[run.end + 1 + first_after..].first_items(side_blocks)

  // A fade would leave the whole blocks just inside an edge weak, or the one just outside it
  // strong.
  edges = [levels[run.start + 1..run.start + 3], levels[run.end - 3..run.end - 1]]
  is_abrupt = edges.all(edge => edge[0] + edge[1] >= typical)
    and levels[run.start - 2] <= max_spread * median(before)
    and levels[run.end + 1] <= max_spread * median(after)
  is_abrupt and stands_above(typical, before) and stands_above(typical, after)
}

fn median(levels: [steps.Roughness]) -> steps.Roughness {
  require levels.size > 0

  levels.sorted()[levels.size / 2]
}
