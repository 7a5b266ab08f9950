// Finds ticks: brief faults that leap out of a far quieter sound, and fall back into it. They're
// known by their level alone, so they can be erased before dropouts are looked for. Otherwise one
// would split a dropout in two, and two would make a dropout of the pause between them.

import ./clicks { sure_ratio }
import ./dropouts
import ./durations { SampleRate, max_brief_ms, samples_in, samples_in_micros }
import ./levels { energy, level, mean, min_level }
import ./offsets { own_level }
import ./states { Span, State, mark_span, only_adds }
import ./steps { is_noise, largest_step, mean_step, median_step, roughness, smallest_step }

// How much sound a tick is compared with, and the fewest samples. Even the shortest gap has that
// much on one side of it.
const side_us = 500
const min_side_size = 8

// A sample strays from a sound if it's this many times that sound's level from its center.
const min_stray = 4.0

// A tick in hiss strays this far. That's less than it takes to end a gap, so none can split one.
const min_peak = 5.0

// In a voice, or right next to one, a tick has to stray this far.
const min_contrast = 12.0

// A tick in a voice is briefer than this, or it may be a pulse.
const max_in_voice_us = 500

// A sharp tick is no longer than this, which is one sample at the lowest rate.
const max_sharp_us = 125

// A louder noise is a consonant, and not hiss.
const max_hiss = 200.0

// The hiss after a tick is within this factor of the level before it.
const max_hiss_change = 2.5

// From this length on, what's between two stretches of hiss may be a scrap of the voice.
const scrap_ms = 1

// Noise that switches on and off is a tick up to this length. It has switched if it's already loud
// within this time of each end.
const max_noise_ms = 8
const switch_us = 250

// Noise is white if its roughness is over this many thirds of its mean step. For pure white noise
// it's about five.
const min_white_thirds = 4

// A tick dies away if its first half is this many times as loud as its second.
const min_decay = 3.0

// It stays on one side of center if its level is less than this many times its mean.
const max_swing = 2.5

// It's flat if it varies by no more than this many times the hiss.
const max_flat_level = 2.0

// The voice may come back right after a tick, so this many samples of hiss will do to end a sharp
// one, and fewer still if it also stands out.
const sharp_lull = 6
const obvious_lull = 2

// The smallest step of samples that were rounded to 8 bits.
const max_grain = 256

// Returns the sound with each tick replaced by a copy of what's beside it.
pub fn erased(samples: [i16], states: [State], rate: SampleRate) -> List<i16> {
  require states.size == samples.size
  claim result.size == samples.size

  // A tick at the start of a gap only has hiss after it, so the second pass goes backward.
  var sound = copy samples
  for is_backward in [false, true] {
    erase_ticks(edit sound, states, is_backward, rate)
    sound.reverse()
  }

  sound
}

// Marks the plainest ticks as clicks. Prediction errors run together where clicks are close, so
// they'd take in the pause between some, and miss others that its repair would then learn from.
pub fn mark_ticks(
  with_ticks: [i16],
  without_ticks: [i16],
  edit states: [State],
  threshold: F64,
  rate: SampleRate,
) {
  require without_ticks.size == with_ticks.size, states.size == with_ticks.size
  claim only_adds(old states, states, :click)

  var start: Size = 0
  for at, sample in with_ticks {
    if sample != without_ticks[at] { continue }
    tick = Span { start, end: at }
    if start < at and is_click(with_ticks, without_ticks, tick, sure_ratio * threshold, rate) {
      mark_span(edit states, tick, :click)
    }

    start = at + 1
  }
}

// Whether a tick is `contrast` times the steps of the sound that's left without it, and can have no
// tail that's hidden in that sound.
fn is_click(
  with_ticks: [i16],
  without_ticks: [i16],
  tick: Span,
  contrast: F64,
  rate: SampleRate,
) -> Bool {
  require without_ticks.size == with_ticks.size, tick.is_within(with_ticks.size)

  // A longer one may be a consonant, which the search for clicks can tell.
  if tick.size() >= samples_in(max_brief_ms, rate) { return false }
  near = tick.widened(samples_in(1, rate), with_ticks.size)
  background = without_ticks[near.start..near.end]
  center = mean(without_ticks[tick.start..tick.end])
  height = level(with_ticks[tick.start..tick.end], center)
  last = (F64(with_ticks[tick.end - 1]) - center).abs()
  if not is_noise(background) and not is_sharp(tick.size(), height, last, rate) { return false }

  // Coarse samples round far louder hiss down to nothing.
  grain = min(smallest_step(with_ticks[near.start..near.end]) else 1, max_grain)
  height > contrast * max(F64(mean_step(background)), min_level * F64(grain))
}

// Whether a tick is very brief, and still has half of its `height` at its `last` sample.
fn is_sharp(size: Size, height: F64, last: F64, rate: SampleRate) -> Bool {
  size <= samples_in_micros(max_sharp_us, rate) and 2.0 * last >= height
}

// `sound` is in the reverse order of `states` if `is_backward`.
fn erase_ticks(edit sound: [i16], states: [State], is_backward: Bool, rate: SampleRate) {
  require states.size == sound.size

  size = side_size(rate)
  if sound.size < size { return }
  share = 1.0 / F64(size)
  var total = 0.0, squares = energy(sound[..size]), resume_at = 0
  for sample in sound[..size] { total += F64(sample) }
  for at in size..sound.size {
    center = total * share
    power = max(squares * share - center * center, min_level * min_level)
    if (F64(sound[at]) - center).powi(2) > min_stray * min_stray * power and at >= resume_at {
      // A dip in a flat top is the voice's own.
      is_top = states[if is_backward { states.size - at } else { at - 1 }] == :clipped
      side = Side(sound[at - size..at], center, power.sqrt(), rate)
      if not is_top and side.tick_size(sound[at..]) is some(length) {
        for i in at..at + length { sound[i] = sound[i - size] }
      } else {
        // The start of a louder sound is nothing to judge the rest of it by.
        resume_at = at + size + 1
      }
    }

    (gained, lost) = (F64(sound[at]), F64(sound[at - size]))
    total += gained - lost
    squares += gained * gained - lost * lost
  }
}

fn side_size(rate: SampleRate) -> Size { max(samples_in_micros(side_us, rate), min_side_size) }

// The sound just before a sample that strays from it. Its level is measured from its center.
type Side { sound: [i16], center: F64, level: F64, is_hiss: Bool, rate: SampleRate }

fn Side.new(sound: [i16], center: F64, level: F64, rate: SampleRate) -> Side {
  is_hiss = level <= min_level or (is_noise(sound) and own_level(sound) < max_hiss)
  Side { sound, center, level, is_hiss, rate }
}

// Samples that stray from a side: how many there are, and how far the furthest and the last go.
type Stray { size: Size = 0, peak: F64 = 0.0, last: F64 = 0.0 }

// Returns the size of the tick that `rest` begins with, if it does.
fn Side.tick_size(self, rest: [i16]) -> Size? {
  claim result is not some(size) or size <= rest.size

  stray = try @stray_in(rest)
  if @is_sharp_in_hiss(stray) and @stands_out(stray) { return stray.size }
  (burst, lull) = (rest[..stray.size], rest[stray.size..].first_items(@lull_size(stray)))
  is_tick = @leaps_into(burst, stray.peak)
    and if @is_hiss { @is_tick_in_hiss(burst, lull, stray.peak) } else { @stands_out(stray) }
  if is_tick { stray.size } else { none }
}

// Follows the samples that stray at the start of `rest`, up to a lull. Returns none if they go on
// for too long to be a tick.
fn Side.stray_in(self, rest: [i16]) -> Stray? {
  claim result is not some(stray) or stray.size <= rest.size

  longest = if @is_hiss {
    samples_in(max_noise_ms, @rate)
  } else {
    samples_in_micros(max_in_voice_us, @rate)
  }

  var stray = Stray {}
  for at, sample in rest {
    distance = (F64(sample) - @center).abs()
    if distance > min_stray * @level {
      stray = Stray { size: at + 1, peak: max(stray.peak, distance), last: distance }
    }

    if stray.size >= longest { return none }
    if at + 1 - stray.size >= @lull_size(stray) { return stray }
  }

  none
}

// How many samples in a row have to be back within the side's level, for a stray to be over.
fn Side.lull_size(self, stray: Stray) -> Size {
  if not @is_sharp_in_hiss(stray) { return @sound.size }
  if @stands_out(stray) { obvious_lull } else { sharp_lull }
}

fn Side.is_sharp_in_hiss(self, stray: Stray) -> Bool {
  @is_hiss and is_sharp(stray.size, stray.peak, stray.last, @rate)
}

fn Side.stands_out(self, stray: Stray) -> Bool { stray.peak > min_contrast * @level }

// Whether one step into or within `burst` goes half of the way to its `peak`.
fn Side.leaps_into(self, burst: [i16], peak: F64) -> Bool {
  2.0 * F64(largest_step(@sound.last_items(1) + burst)) >= peak
}

// Whether `burst`, which strays as far as `peak`, is a fault between this hiss and more of it. The
// longer it is, the more else it could be.
fn Side.is_tick_in_hiss(self, burst: [i16], after: [i16], peak: F64) -> Bool {
  @returns_to_hiss(after, peak)
    and (burst.size < dropouts.min_length(@rate) or not @meets_dropout(burst, after))
    and (burst.size < samples_in(scrap_ms, @rate) or @is_unlike_voice(burst))
}

// Whether the sound `after` a burst is no louder than this hiss, and both are far below its `peak`.
fn Side.returns_to_hiss(self, after: [i16], peak: F64) -> Bool {
  level(after, @center) <= max_hiss_change * @level
    and peak >= min_peak * level(@sound + after, @center)
}

// Whether a burst may be a dropout itself, or the sound that one cut short. Then it, or what comes
// `after` it, is stiller than the hiss.
fn Side.meets_dropout(self, burst: [i16], after: [i16]) -> Bool {
  2 * median_step(burst) < median_step(@sound)
    or max_hiss_change * level(after, mean(after)) < @level
}

// Whether a burst is far above the hiss, and has a shape that no scrap of the voice has.
fn Side.is_unlike_voice(self, burst: [i16]) -> Bool {
  level(burst, @center) >= min_contrast * @level
    and (@is_switched_noise(burst)
      or (burst.size < samples_in(max_brief_ms, @rate) and @is_one_sided(burst)))
}

// Whether a burst is white noise that has over half of its level at both ends.
fn Side.is_switched_noise(self, burst: [i16]) -> Bool {
  size = samples_in_micros(switch_us, @rate)
  ends = [burst.first_items(size), burst.last_items(size)]
  3 * roughness(burst) > min_white_thirds * mean_step(burst)
    and ends.all(end => 2.0 * level(end, @center) > level(burst, @center))
}

// A voice swings both ways, where a click leaps to one side and stays there or dies away.
fn Side.is_one_sided(self, burst: [i16]) -> Bool {
  half = burst.size / 2
  is_flat = level(burst, mean(burst)) <= max_flat_level * @level
  dies = level(burst[..half], @center) > min_decay * level(burst[half..], @center)
  is_flat or (dies and max_swing * (mean(burst) - @center).abs() > level(burst, @center))
}
