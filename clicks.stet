// Finds clicks of any shape, as short bursts that depart sharply from what the sound on both sides
// predicts.

import ./departures { Departures, level_blocks, mean_error }
import ./durations { SampleRate, max_brief_ms, max_burst_ms, samples_in, samples_in_micros }
import ./fades { is_faded }
import ./offsets { own_level }
import ./predictor { Predictor }
import ./spikes { fault_in, is_smooth, peak, spikes_in, trial_of }
import ./squares { max_square_ms }
import ./states { Span, State, intact_spans, mark_span, only_adds }
import ./steps { roughness }

// How many times the usual error a click has to be, unless the settings say otherwise.
pub const default_threshold = 10.0

// How much of the recording each predictor is learned from and searches.
const passage_ms = 40

// A predictor reaches back this many samples and this much time more, up to a limit. That's enough
// for the resonances of the mouth, but too little to learn a click by heart.
const base_order = 8
const order_us = 500
const max_order = 48

// A burst that isn't brief is taken for a consonant if its first third is this many times as loud
// as its last.
const max_decay = 3.0

// A click goes on while its errors are this many times the usual, which noise seldom reaches.
const edge_ratio = 5.0

// Its errors may dip below that for this long, or for this many samples if that's more.
const lull_us = 250
const min_lull = 3

// How far apart the pulses of a voice can be, when it's low and creaky.
const flank_ms = 25

// Each pulse of the voice departs from its prediction too, but it has others like it nearby. So a
// click has to be this many times the largest departure in its flanks...
const pulse_ratio = 2.0

// ...unless it's this many times the threshold, which is sure to be a click even if other
// clicks flank it.
pub const sure_ratio = 4.0

// Even then it may be a pulse, if it's no more than this many times one in its flanks.
const pulse_spread = 1.5

// What a pulse puts off lasts longer than this.
const min_pulse_us = 500

// The longest that a click is made, in looking for the end of its tail.
const max_tailed_ms = 3

// No part of a click's tail is this many times as far off as its start.
const max_swell = 2.0

// The share of the threshold at which a burst is worth a closer look.
const suspicion = 0.5

// A word has ended if what follows a passage is this many times quieter.
const max_word_fall = 6.0

// Marks the bursts whose errors are more than `threshold` times the usual on both sides of them.
pub fn mark_unpredicted_clicks(
  samples: [i16],
  edit states: [State],
  threshold: F64,
  rate: SampleRate,
) {
  require states.size == samples.size
  claim only_adds(old states, states, :click)

  size = samples_in(passage_ms, rate)
  flank = samples_in(flank_ms, rate)
  var predictor: Predictor? = none
  for start in 0..samples.size by size {
    passage = Span { start, end: min(start + size, samples.size) }
    first = max(start - flank, 0)
    last = min(passage.end + samples_in(max_burst_ms, rate) + flank, samples.size)
    within = Span { start: passage.start - first, end: passage.end - first }
    predictor = mark_passage(
      samples[first..last],
      edit states[first..last],
      within,
      predictor,
      threshold,
      rate,
    )
  }
}

// Marks the clicks that begin in `passage`, and returns its predictor. The samples around it are
// there for comparison.
fn mark_passage(
  samples: [i16],
  edit states: [State],
  passage: Span,
  previous: Predictor?,
  threshold: F64,
  rate: SampleRate,
) -> Predictor {
  require states.size == samples.size, passage.end <= samples.size
  claim only_adds(old states, states, :click)

  sound = samples.map(sample => F64(sample))
  rough = learn(sound, states, passage, rate)
  var suspects = Search(sound, states, rough, threshold * suspicion, rate).bursts_in(passage)

  // A long burst can teach its own passage's predictor to expect it, but not the last one's.
  if previous is some(predictor) {
    suspects += Search(sound, states, predictor, threshold, rate).bursts_in(passage)
  }

  // Early in a word the last passage was another sound, so there the next one's is tried too.
  if goes_on_more_smoothly(samples[passage.start..passage.end], samples[passage.end..]) {
    next = learn(sound, states, Span { start: passage.end, end: sound.size }, rate)
    suspects += Search(sound, states, next, threshold, rate).bursts_in(passage)
  }

  if suspects.is_empty() { return rough }

  // A predictor that's learned without the suspects finds their edges, and any smaller clicks that
  // they hid.
  var masked = copy states
  for suspect in suspects { mark_span(edit masked, suspect.span, :click) }
  search = Search(sound, states, learn(sound, masked, passage, rate), threshold, rate)
  for click in search.bursts_in(passage).flat_map(burst => search.click_of(burst)) {
    // A scrap of speech between pauses stands out as a click does, but it has time to fade.
    if click.size() > samples_in(max_brief_ms, rate) and is_faded(samples, click, rate) { continue }
    mark_span(edit states, click, :click)
  }

  search.predictor
}

// Whether the sound after a passage is much smoother, without being a pause.
fn goes_on_more_smoothly(passage: [i16], after: [i16]) -> Bool {
  max_word_fall * own_level(after) > own_level(passage)
    and roughness(passage) > 2 * roughness(after)
}

pub fn search_order(rate: SampleRate) -> Size {
  min(base_order + samples_in_micros(order_us, rate), max_order)
}

fn learn(sound: [F64], states: [State], passage: Span, rate: SampleRate) -> Predictor {
  require states.size == sound.size, passage.end <= sound.size

  // A recording's last passage may be short, and then it borrows from the one before.
  start = max(passage.end - samples_in(passage_ms, rate), 0)
  lessons = intact_spans(states[start..passage.end])
  Predictor.learn(sound[start..passage.end], lessons, search_order(rate))
}

type Search {
  sound: [F64],
  predictor: Predictor,
  departures: Departures,
  threshold: F64,
  rate: SampleRate,
} where departures.forward.size == sound.size

fn Search.new(
  sound: [F64],
  states: [State],
  take predictor: Predictor,
  threshold: F64,
  rate: SampleRate,
) -> Search {
  require states.size == sound.size

  departures = Departures(sound, states, predictor, rate)
  Search { sound, predictor, departures, threshold, rate }
}

// A run of large errors. The forward ones trail after the samples that caused them, up to `calm`.
type Burst { span: Span, calm: Size } where span.end <= calm

// Returns the bursts that stand out from the sound on both sides.
fn Search.bursts_in(self, passage: Span) -> List<Burst> {
  require passage.end <= @sound.size
  claim every burst in result { burst.calm <= @sound.size }

  block = samples_in(1, @rate)

  // Starting early passes over a burst that began in the last passage, so that its tail isn't taken
  // for a click of its own.
  var bursts = List<Burst>(), at: Size = max(passage.start - level_blocks * block, 0)
  while at < passage.end {
    decreases passage.end - at

    block_end = min(at - at % block + block, passage.end)
    level = @departures.level_before(at) else @departures.level_after(at) else F64.infinity()
    offset = @departures.forward[at..block_end].find_where(
      error => error > @threshold * level
    ) else {
      at = block_end
      continue
    }

    burst = @burst_around(at + offset, min(edge_ratio, @threshold) * level)
    if burst.span.end > passage.start and @stands_out(burst) { bursts.push(burst) }
    at = burst.calm
  }

  bursts
}

// Follows the errors above `edge` both ways from `trigger`, across brief lulls.
fn Search.burst_around(self, trigger: Size, edge: F64) -> Burst {
  require trigger < @sound.size
  claim trigger < result.calm <= @sound.size

  (forward, backward) = (@departures.forward[..], @departures.backward[..])
  lull = max(samples_in_micros(lull_us, @rate), min_lull)

  var start = trigger
  for at in reverse max(trigger - samples_in(1, @rate), 0)..trigger {
    if start - at > lull { break }
    if forward[at] > edge { start = at }
  }

  var end = trigger + 1, calm = trigger + 1
  for at in trigger + 1..forward.size {
    if at - calm >= lull { break }
    if backward[at] > edge { end = at + 1 }
    if backward[at] > edge or forward[at] > edge { calm = at + 1 }
  }

  Burst { span: Span { start, end }, calm }
}

// The usual error on the louder side, since the start or end of a word stands out from the other.
fn Search.level_around(self, burst: Burst) -> F64? {
  require burst.calm <= @sound.size

  sides = [@departures.level_before(burst.span.start), @departures.level_after(burst.calm)]
  sides.filter_map(side => side).max()
}

// A click is as hard to predict backward as forward. One that starts with a leap and then decays
// only shows that in the backward error of the sample before it.
fn Search.height(self, burst: Burst) -> F64 {
  require burst.calm <= @sound.size

  span = burst.span
  min(
    largest(@departures.forward[span.start..span.end]),
    largest(@departures.backward[max(span.start - 1, 0)..span.end]),
  )
}

fn Search.stands_out(self, burst: Burst) -> Bool {
  require burst.calm <= @sound.size

  level = @level_around(burst) else return false
  burst.span.size() <= samples_in(max_burst_ms, @rate) and @height(burst) > @threshold * level
}

// What a burst is judged against.
type Surroundings {
  // The usual error beside it.
  level: F64,
  // No pulse of the voice in its flanks is likely to have a larger error than this.
  pulse_limit: F64,
  // Whether it's beyond that limit, and its flanks could all be measured, so none hides a pulse.
  is_alone: Bool,
}

fn Search.surroundings_of(self, burst: Burst) -> Surroundings? {
  require burst.calm <= @sound.size

  level = try @level_around(burst)
  (forward, flank) = (@departures.forward[..], samples_in(flank_ms, @rate))
  flanks = forward[..burst.span.start].last_items(flank) + forward[burst.calm..].first_items(flank)
  pulse_limit = pulse_ratio * largest(flanks)
  Surroundings {
    level,
    pulse_limit,
    is_alone: not flanks.has(0.0) and @height(burst) > pulse_limit,
  }
}

// Returns the samples to replace, which are none if the burst is likelier to be part of the voice.
fn Search.click_of(self, burst: Burst) -> List<Span> {
  require burst.calm <= @sound.size
  claim every click in result { click.end <= @sound.size }

  around = @surroundings_of(burst) else return []
  is_doubtful = not around.is_alone and @height(burst) <= sure_ratio * @threshold * around.level
  if is_doubtful or @is_consonant(burst, around.level) { [] } else { @extent_of(burst, around) }
}

// A consonant dies away toward the usual `level`, while a burst of noise stays loud until it stops.
fn Search.is_consonant(self, burst: Burst, level: F64) -> Bool {
  require burst.calm <= @sound.size

  errors = @departures.forward[burst.span.start..burst.span.end]
  if errors.size <= samples_in(max_brief_ms, @rate) { return false }
  head = mean_error(errors.first_items(errors.size / 3)) else return true
  tail = mean_error(errors.last_items(errors.size / 3)) else return true
  stays_loud = tail > @threshold * level and max_decay * tail > head
  not stays_loud or @is_cut_word(burst, tail)
}

// Returns the samples that a burst has put off: just its spikes if it has some, or else all of it
// with any tail. They're none if what's off turns out to be a pulse of the voice.
fn Search.extent_of(self, burst: Burst, around: Surroundings) -> List<Span> {
  require burst.calm <= @sound.size
  claim every click in result { click.end <= @sound.size }

  edge = edge_ratio * around.level
  click = @with_tail(burst.span, edge) else burst.span
  if @spikes_of(click, edge, around.pulse_limit) is some(spikes) { return spikes }
  fault = fault_in(@sound, click, @predictor) else return [click]
  if not around.is_alone and is_smooth(fault) and @is_pulse(burst, click) { return [] }
  [if tail_swells(fault, burst.span.size()) { burst.span } else { click }]
}

// A tail dies away, so one that swells after the first `onset` samples is the voice's next pulse.
fn tail_swells(fault: [F64], onset: Size) -> Bool {
  require onset <= fault.size

  peak(fault.last_items(fault.size - onset)) > max_swell * peak(fault.first_items(onset))
}

// Narrows a click to its spikes, unless it's so near other damage that they can't be judged.
fn Search.spikes_of(self, click: Span, usual: F64, most: F64) -> List<Span>? {
  require click.end <= @sound.size
  claim result is not some(spikes) or every spike in spikes { spike.end <= @sound.size }

  near = click.widened(@predictor.order(), @sound.size)
  if @departures.forward[near.start..near.end].has(0.0) { return none }
  spikes_in(@sound, click, @predictor, usual, most)
}

// Whether a burst is like others in its flanks, and rises over several samples as a voice does.
fn Search.is_pulse(self, burst: Burst, click: Span) -> Bool {
  require burst.calm <= @sound.size

  // The flanks begin further out, since the other end of a square click is just like this one.
  (gap, flank) = (samples_in(max_square_ms, @rate), samples_in(flank_ms, @rate))
  near = Span { ..burst.span, end: burst.calm }.widened(gap, @sound.size)
  is_like_flanks = [@departures.forward[..], @departures.backward[..]].all(errors => {
    flanks = errors[..near.start].last_items(flank) + errors[near.end..].first_items(flank)
    largest(errors[burst.span.start..burst.span.end]) <= pulse_spread * largest(flanks)
  })

  wave = @sound.slice(click.start - 2, click.end + 2) else return false
  click.size() > samples_in_micros(min_pulse_us, @rate) and is_like_flanks and is_gradual(wave)
}

// Whether the steepest step of a wave has one beside it that goes a quarter as far the same way.
fn is_gradual(wave: [F64]) -> Bool {
  var steepest = 0.0, beside = 0.0
  for at in 2..wave.size - 1 {
    step = wave[at] - wave[at - 1]
    if step.abs() <= steepest { continue }
    steepest = step.abs()
    beside = max((wave[at - 1] - wave[at - 2]) / step, (wave[at + 1] - wave[at]) / step)
  }

  beside >= 0.25
}

// The start of a word that a dropout cut short stays loud until it stops, as a burst of noise does.
// But it swells to its final error of `tail`, where noise switches on.
fn Search.is_cut_word(self, burst: Burst, tail: F64) -> Bool {
  require burst.calm <= @sound.size

  (forward, block) = (@departures.forward[..], samples_in(1, @rate))
  meets_damage = forward[burst.calm..].first_items(block).has(0.0)
  lead_in = mean_error(forward[..burst.span.start].last_items(block)) else return false
  onset = mean_error(forward[burst.span.start..].first_items(block)) else return false
  meets_damage and (max_decay * onset <= tail or onset <= max_decay * lead_in)
}

// A click may trail off too smoothly to show in the errors. So this lengthens a span until
// replacing it would leave no error above `edge`, and returns none if no short span does.
fn Search.with_tail(self, span: Span, edge: F64) -> Span? {
  claim result is not some(whole) or (whole.size() >= span.size() and whole.end <= @sound.size)

  var size = span.size()
  while size <= samples_in(max_tailed_ms, @rate) {
    trial = try trial_of(@sound, Span { ..span, end: span.start + size }, @predictor)
    if @predictor.forward_errors(trial)[@predictor.order()..].all(error => error.abs() <= edge) {
      // What's left of a tail is faint by now, and as much again takes it out of hearing.
      end = span.start + size + (size - span.size())
      return Span { start: span.start, end: min(end, @sound.size) }
    }

    size += size / 2 + 1
  }

  none
}

fn largest(errors: [F64]) -> F64 { errors.max() else 0.0 }
