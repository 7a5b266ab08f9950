// Finds ticks: brief faults that leap out of a far quieter sound, and fall back into it. They're
// known by their level alone, so they can be erased before dropouts are looked for. Otherwise one
// would split a dropout in two, and two would make a dropout of the pause between them.

import ./clicks { sure_ratio }
import ./durations { SampleRate, max_brief_ms, samples_in }
import ./levels { energy, level, mean, min_level }
import ./offsets { own_level }
import ./states { Span, State, mark_span, only_adds }
import ./steps { is_noise, largest_step, mean_step, median_step, roughness, smallest_step }

// A sample strays from a sound if it's this many times that sound's level from its center.
const min_stray = 4.0

// A tick in hiss strays this far. That's less than it takes to end a gap, so none can split one.
const min_peak = 5.0

// In a voice, or right next to one, a tick has to stray this far.
const min_contrast = 12.0

// A louder noise is a consonant, and not hiss.
const max_hiss = 200.0

// The hiss after a tick is within this factor of the level before it.
const max_hiss_change = 2.5

// From this length on, what's between two stretches of hiss may be a scrap of the voice.
const scrap_ms = 1

// Noise that switches on and off is a tick up to this length.
const max_noise_ms = 8

// A tick dies away if its first half is this many times as loud as its second.
const min_decay = 3.0

// The smallest step of samples that were rounded to 8 bits.
const max_grain = 256

// Returns the sound with each tick replaced by a copy of what's beside it.
pub fn erased(samples: [i16], states: [State], rate: SampleRate) -> List<i16> {
  require states.size == samples.size
  claim result.size == samples.size

  // A tick at the start of a gap only has hiss after it, so the second pass goes backward.
  var sound = copy samples
  for is_backward in [false, true] {
    erase_ticks(edit sound, states, is_backward, rate)
    sound.reverse()
  }

  sound
}

// Marks the plainest ticks as clicks. Prediction errors run together where clicks are close, so
// they'd take in the pause between some, and miss others that its repair would then learn from.
pub fn mark_ticks(
  with_ticks: [i16],
  without_ticks: [i16],
  edit states: [State],
  threshold: F64,
  rate: SampleRate,
) {
  require without_ticks.size == with_ticks.size, states.size == with_ticks.size
  claim only_adds(old states, states, :click)

  var start: Size = 0
  for at, sample in with_ticks {
    invariant start <= at

    if sample != without_ticks[at] { continue }
    tick = Span { start, end: at }
    if start < at and is_click(with_ticks, without_ticks, tick, sure_ratio * threshold, rate) {
      mark_span(edit states, tick, :click)
    }

    start = at + 1
  }
}

// Whether a tick is `contrast` times the steps of the sound that's left without it, and can have no
// tail that's hidden in that sound.
fn is_click(
  with_ticks: [i16],
  without_ticks: [i16],
  tick: Span,
  contrast: F64,
  rate: SampleRate,
) -> Bool {
  require without_ticks.size == with_ticks.size, tick.is_within(with_ticks.size)

  // A longer one may be a consonant, which the search for clicks can tell.
  if tick.size() >= samples_in(max_brief_ms, rate) { return false }
  near = tick.widened(samples_in(1, rate), with_ticks.size)
  background = without_ticks[near.start..near.end]
  center = mean(without_ticks[tick.start..tick.end])
  height = level(with_ticks[tick.start..tick.end], center)
  last = (F64(with_ticks[tick.end - 1]) - center).abs()
  if not is_noise(background) and not is_sharp(tick.size(), height, last, rate) { return false }

  // Coarse samples round far louder hiss down to nothing.
  grain = min(smallest_step(with_ticks[near.start..near.end]) else 1, max_grain)
  height > contrast * max(F64(mean_step(background)), min_level * F64(grain))
}

// Whether a tick is very brief, and still has half of its `height` at its `last` sample.
fn is_sharp(size: Size, height: F64, last: F64, rate: SampleRate) -> Bool {
  size <= rate / 8000 and 2.0 * last >= height
}

// `sound` is in the reverse order of `states` if `is_backward`.
fn erase_ticks(edit sound: [i16], states: [State], is_backward: Bool, rate: SampleRate) {
  require states.size == sound.size

  size = side_size(rate)
  if sound.size < size { return }
  share = 1.0 / F64(size)
  var total = 0.0, squares = energy(sound[..size]), resume_at = 0
  for sample in sound[..size] { total += F64(sample) }
  for at in size..sound.size {
    center = total * share
    power = max(squares * share - center * center, min_level * min_level)
    if (F64(sound[at]) - center).powi(2) > min_stray * min_stray * power and at >= resume_at {
      // A dip in a flat top is the voice's own.
      is_top = states[if is_backward { states.size - at } else { at - 1 }] == :clipped
      side = Side { sound: sound[at - size..at], center, level: power.sqrt() }
      if not is_top and side.tick_size(sound[at..], rate) is some(length) {
        for i in at..at + length { sound[i] = sound[i - size] }
      } else {
        // The start of a louder sound is nothing to judge the rest of it by.
        resume_at = at + size + 1
      }
    }

    (gained, lost) = (F64(sound[at]), F64(sound[at - size]))
    total += gained - lost
    squares += gained * gained - lost * lost
  }
}

// How much sound a tick is compared with. Even the shortest gap has that much on one side of it.
fn side_size(rate: SampleRate) -> Size { max(rate / 2000, 8) }

// The sound just before a sample that strays from it. Its level is measured from its center.
type Side { sound: [i16], center: F64, level: F64 }

fn Side.distance_to(self, sample: i16) -> F64 { (F64(sample) - @center).abs() }

// Returns the size of the tick that `rest` begins with, if it does.
fn Side.tick_size(self, rest: [i16], rate: SampleRate) -> Size? {
  claim result is not some(size) or size <= rest.size

  is_hiss = @level <= min_level or (is_noise(@sound) and own_level(@sound) < max_hiss)
  longest = if is_hiss { samples_in(max_noise_ms, rate) } else { rate / 2000 }
  var size: Size = 0, peak = 0.0, last = 0.0
  for at, sample in rest {
    distance = @distance_to(sample)
    if distance > min_stray * @level {
      (size, peak, last) = (at + 1, max(peak, distance), distance)
    }

    if size >= longest { return none }

    // The voice may come back right after a tick, so a few samples of hiss will do for a sharp one.
    (lull, stands_out) = (rest[size..=at], peak > min_contrast * @level)
    is_plain = is_hiss and is_sharp(size, peak, last, rate)
    if is_plain and stands_out and lull.size == 2 { return size }
    if lull.size < (if is_plain { 6 } else { @sound.size }) { continue }

    burst = rest[..size]
    leaps = 2.0 * F64(largest_step(@sound.last_items(1) + burst)) >= peak
    is_tick = leaps and if is_hiss { @is_tick_in_hiss(burst, lull, peak, rate) } else { stands_out }
    return if is_tick { size } else { none }
  }

  none
}

// Whether `burst`, which strays as far as `peak`, is a fault between this hiss and more of it.
fn Side.is_tick_in_hiss(self, burst: [i16], after: [i16], peak: F64, rate: SampleRate) -> Bool {
  if level(after, @center) > max_hiss_change * @level { return false }
  if peak < min_peak * level(@sound + after, @center) { return false }
  if burst.size < max(rate / 2000, 6) { return true }

  // A longer one may be a dropout itself, or the sound that one cut short.
  if 2 * median_step(burst) < median_step(@sound) { return false }
  if max_hiss_change * level(after, mean(after)) < @level { return false }
  if burst.size < samples_in(scrap_ms, rate) { return true }

  (whole, half) = (level(burst, @center), burst.size / 2)
  if whole < min_contrast * @level { return false }
  ends = [burst.first_items(rate / 4000), burst.last_items(rate / 4000)]
  is_white = 3 * roughness(burst) > 4 * mean_step(burst)
  if is_white and ends.all(end => 2.0 * level(end, @center) > whole) { return true }

  // A voice swings both ways, where a click leaps to one side and stays there or dies away.
  is_flat = level(burst, mean(burst)) <= 2.0 * @level
  dies = level(burst[..half], @center) > min_decay * level(burst[half..], @center)
  burst.size < samples_in(max_brief_ms, rate)
    and (is_flat or (dies and 2.5 * (mean(burst) - @center).abs() > whole))
}
