// Finds plain clicks, which leap far more than the speech near them ever does. Those of a crackle
// are covered before other damage is looked for. Otherwise they'd raise the usual prediction error
// until none of them stood out, or run together into one long click.

import ./clicks { default_threshold, search_order }
import ./covers { Cover }
import ./durations { SampleRate, max_brief_ms, samples_in }
import ./leaps { Suspect, leap_of, max_size, min_leap, reach_ms }
import ./rounding { nearest_sample }
import ./states { Span, State, damaged_spans, intact_spans, mark_span, only_adds }
import ./steps { Step, largest_step }

// The suspects that begin within this time are judged together.
const passage_ms = 40

// A leap of four times the speech's largest step has to be found, and the rest allows for error in
// estimating what it hid. A `click_threshold` above the default raises that in proportion.
const min_contrast = 3.5

// A click comes back to within this share of its leap, where a thump or an edge doesn't.
const max_shift = 1.0 / 3.0

// A crackle has at least this many clicks in a row, with no more than this time between them.
// The pulses of a voice are further apart.
const min_run = 3
const max_gap_ms = 3

// Below this rate, a pulse can be as brief as a click. But it has others like it in its flanks, so
// a click that's not in a crackle has to be this many times any step there.
const min_clear_rate = 32_000
const flank_ms = 25
const pulse_ratio = 2.5

// A plain click or a cluster of them, and the largest step of the speech near it.
pub type Click { span: Span, speech_step: F64, form: Form }
  where form is not :covered(speech) or speech.size == span.size()

pub type Form =
  // One click, and the speech under it, which the later stages see in its place.
  | covered(List<i16>)
  // One click, which the later stages see as it was recorded.
  | bare
  // Clicks that are too close to tell apart. What they hid is too long to estimate closely.
  | cluster

// What the clicks and the speech near a click say about it.
type Standing = in_crackle | lone | like_a_pulse

// Whether a step is too large for the speech near this click.
fn Click.is_leap(self, step: Step) -> Bool { F64(step) > 2.0 * @speech_step }

pub spec fn are_within(plain: [Click], size: Int) -> Bool {
  every click in plain { click.span.end <= size }
}

// Returns the plain clicks in order.
pub fn find_plain_clicks(samples: [i16], threshold: F64, rate: SampleRate) -> List<Click> {
  claim are_within(result, samples.size)

  suspects = leaps.find_suspects(samples, rate)
  contrast = min_contrast * max(threshold / default_threshold, 1.0)

  // Covering takes time, so a passage is passed over unless it's near a lead.
  leads = leads_among(samples, suspects, rate)
  size = samples_in(passage_ms, rate)
  var clicks = List<Click>()
  for start in 0..samples.size by size {
    passage = Span { start, end: min(start + size, samples.size) }
    window = window_of(passage, samples.size, rate)
    lead = leads.get(leads.partition_point(span => span.end < window.start)) else break
    if lead.start < window.end {
      clicks += clicks_in(samples, suspects, passage, contrast, rate)
    }
  }

  var kept = List<Click>()
  for i, standing in standings_of(samples, clicks.map(click => click.span), rate) {
    match standing {
      :in_crackle => kept.push(clicks[i])
      :lone => kept.push(clicks[i].left_to_prediction(samples.size, rate))
      :like_a_pulse => {}
    }
  }

  kept
}

// Returns the suspects that are likely to be clicks, and aren't like pulses of the voice.
fn leads_among(samples: [i16], suspects: [Suspect], rate: SampleRate) -> List<Span> {
  proved require leaps.are_within(suspects, samples.size)

  likely = suspects.filter(suspect => suspect.is_likely).map(suspect => suspect.span)
  var leads = List<Span>()
  for i, standing in standings_of(samples, likely, rate) {
    if standing != :like_a_pulse { leads.push(likely[i]) }
  }

  leads
}

// Takes the cover off a lone click, since the search by prediction can see it, and finds any tail
// that it has. But at an end of the recording that can only predict one way, and takes in too much.
fn Click.left_to_prediction(self, size: Size, rate: SampleRate) -> Click {
  claim result.span == @span

  is_at_end = min(@span.start, size - @span.end) <= search_order(rate)
  if @form is :covered(_) and not is_at_end { Click { ..self, form: :bare } } else { self }
}

// Returns the clicks among the suspects that begin in `passage`. Those around it are covered too,
// so that they aren't taken for the speech.
fn clicks_in(
  samples: [i16],
  suspects: [Suspect],
  passage: Span,
  contrast: F64,
  rate: SampleRate,
) -> List<Click> {
  require passage.end <= samples.size
  proved require leaps.are_within(suspects, samples.size)
  claim are_within(result, samples.size)

  window = window_of(passage, samples.size, rate)
  later = suspects[suspects.partition_point(suspect => suspect.span.end < window.start)..]
  near = later[..later.partition_point(suspect => suspect.span.start < window.end)]
  if not near.any(suspect => begins_in(suspect, passage)) { return [] }

  recorded = samples[window.start..window.end]
  spans = near.map(suspect => part_in(window, suspect.span))
  var (speech, all) = covers.cover_all(recorded, spans, rate)

  // What a cluster hid is too long to estimate closely, so it doesn't count.
  for span in spans {
    if span.size() > max_size { bridge(edit speech, span.widened(2, speech.size)) }
  }

  var clicks = List<Click>()
  for i, suspect in near {
    cover = all[i]
    leap = max(F64(leap_of(samples, suspect.span)), cover.leap)
    speech_step = step_near(speech, cover.span, reach_ms, rate)
    is_plain = leap >= F64(min_leap) and leap >= contrast * speech_step
    if not is_plain or not begins_in(suspect, passage) { continue }

    if suspect.span.size() > max_size {
      if suspect.is_likely {
        clicks.push(Click { span: suspect.span, speech_step, form: :cluster })
      }
    } else if cover.span.size() > 0 and (cover.suits or comes_back(recorded, cover.span, leap)) {
      span = Span { start: window.start + cover.span.start, end: window.start + cover.span.end }
      clicks.push(Click { span, speech_step, form: form_of(cover, speech) })
    }
  }

  clicks
}

// A cover that couldn't be solved for is still its first guess, which may be longer than one click.
fn form_of(cover: Cover, speech: [i16]) -> Form {
  require cover.span.end <= speech.size
  claim result is not :covered(under) or under.size == cover.span.size()

  if cover.suits { return :covered(speech[cover.span.start..cover.span.end]) }
  if cover.span.size() > max_size { :cluster } else { :bare }
}

// The speech near a passage's suspects, and enough beyond that to predict it from.
fn window_of(passage: Span, size: Size, rate: SampleRate) -> Span {
  require passage.end <= size

  passage.widened(samples_in(2 * reach_ms, rate), size)
}

fn begins_in(suspect: Suspect, passage: Span) -> Bool {
  passage.start <= suspect.span.start < passage.end
}

// Returns the part of `span` that's in `window`, counted from the window's start.
fn part_in(window: Span, span: Span) -> Span {
  Span {
    start: span.start.clamp(window.start, window.end) - window.start,
    end: span.end.clamp(window.start, window.end) - window.start,
  }
}

// Whether the wave is about where it was, once it's past `span`.
fn comes_back(samples: [i16], span: Span, leap: F64) -> Bool {
  require span.is_within(samples.size)

  wave = span.widened(1, samples.size)
  (F64(samples[wave.end - 1]) - F64(samples[wave.start])).abs() <= max_shift * leap
}

// Returns the largest step within some milliseconds of `span`.
fn step_near(sound: [i16], span: Span, milliseconds: u16, rate: SampleRate) -> F64 {
  require span.end <= sound.size

  near = span.widened(samples_in(milliseconds, rate), sound.size)
  F64(largest_step(sound[near.start..near.end]))
}

// Returns the standing of the click in each of `spans`, which are in order.
fn standings_of(samples: [i16], spans: [Span], rate: SampleRate) -> List<Standing> {
  proved require every span in spans { span.end <= samples.size }
  claim result.size == spans.size

  if spans.is_empty() { return [] }
  var speech = copy samples
  for span in spans { bridge(edit speech, span) }

  var standings = List.filled(spans.size, Standing.in_crackle)
  for run in runs_of(spans, rate) {
    if is_crackle(spans[run.start..run.end], rate) { continue }
    for i in run.start..run.end {
      standings[i] = if is_like_pulse(samples, speech, spans[i], rate) {
        :like_a_pulse
      } else {
        :lone
      }
    }
  }

  standings
}

// Groups clicks that closely follow one another. Each run is given by its places in `spans`.
fn runs_of(spans: [Span], rate: SampleRate) -> List<Span> {
  claim every run in result { run.end <= spans.size }

  gap = samples_in(max_gap_ms, rate)
  var runs = List<Span>(), first: Size = 0
  for i, span in spans {
    if spans.get(i + 1) is some(next) and next.start - span.end <= gap { continue }
    runs.push(Span { start: first, end: i + 1 })
    first = i + 1
  }

  runs
}

// A long cluster is a crackle by itself.
fn is_crackle(run: [Span], rate: SampleRate) -> Bool {
  run.size >= min_run or run.any(span => span.size() > samples_in(max_brief_ms, rate))
}

// Whether a click could be one of the pulses of `speech`, which is the sound with no clicks.
fn is_like_pulse(samples: [i16], speech: [i16], span: Span, rate: SampleRate) -> Bool {
  require speech.size == samples.size, span.end <= samples.size

  rate < min_clear_rate
    and F64(leap_of(samples, span)) <= pulse_ratio * step_near(speech, span, flank_ms, rate)
}

// Returns the sound with the clicks of each crackle covered, or none if there's nothing to cover.
pub fn covered(samples: [i16], plain: [Click]) -> List<i16>? {
  proved require are_within(plain, samples.size)
  claim result is not some(sound) or sound.size == samples.size

  if plain.all(click => click.form is not :covered(_)) { return none }
  var sound = copy samples
  for click in plain {
    if click.form is :covered(speech) { sound[click.span.start..click.span.end].copy_from(speech) }
  }

  sound
}

// Returns the sound with a straight line across each click that's not in a cluster. Unlike a cover,
// that keeps a clipped top flat.
pub fn bridged(samples: [i16], plain: [Click]) -> List<i16> {
  proved require are_within(plain, samples.size)
  claim result.size == samples.size

  var sound = copy samples
  for click in plain {
    if click.form is not :cluster { bridge(edit sound, click.span) }
  }

  sound
}

fn bridge(edit sound: [i16], span: Span) {
  require span.end <= sound.size

  wave = span.widened(1, sound.size)
  if wave.size() == 0 { return }
  (from, to) = (F64(sound[wave.start]), F64(sound[wave.end - 1]))
  for i, edit sample in sound[span.start..span.end] {
    sample = nearest_sample(from + (to - from) * F64(i + 1) / F64(span.size() + 1))
  }
}

// Makes clicks of the clipped samples that a click leaps to or from, so that they may shrink. They
// overloaded the recorder, or fell on a top and were bridged at its height.
pub fn unclip(samples: [i16], plain: [Click], edit states: [State]) {
  require states.size == samples.size
  proved require are_within(plain, samples.size)

  for click in plain {
    start = click.span.start
    for part in damaged_spans(states[start..click.span.end]) {
      top = Span { start: start + part.start, end: start + part.end }
      if click.is_leap(leap_of(samples, top)) { states[top.start..top.end].fill(:click) }
    }
  }
}

// Marks the clicks, once all other damage has been marked.
pub fn mark_plain_clicks(samples: [i16], plain: [Click], edit states: [State], rate: SampleRate) {
  require states.size == samples.size
  proved require are_within(plain, samples.size)
  claim only_adds(old states, states, :click)

  for click in plain {
    if click.form is not :covered(_) and is_beside_dropout(states, click.span, rate) { continue }
    if click.form is not :cluster {
      mark_span(edit states, click.span, :click)
    } else if has_intact_leap(samples, states, click) {
      // The search by prediction finds a cluster's ends exactly, if it finds it at all. Here its
      // first and last clicks may have tails that don't leap.
      mark_span(edit states, click.span.widened(max_size - 1, states.size), :click)
    }
  }
}

// Any sound stands far above a dropout, and ends as abruptly as a cluster where it's cut off.
fn is_beside_dropout(states: [State], span: Span, rate: SampleRate) -> Bool {
  require span.end <= states.size

  reach = samples_in(reach_ms, rate)
  states[..span.start].last_items(reach).has(:dropout)
    or states[span.end..].first_items(reach).has(:dropout)
}

// Whether a cluster still has a leap between two intact samples.
fn has_intact_leap(samples: [i16], states: [State], click: Click) -> Bool {
  require states.size == samples.size, click.span.end <= samples.size

  near = click.span.widened(1, samples.size)
  wave = samples[near.start..near.end]
  intact_spans(states[near.start..near.end])
    .any(part => click.is_leap(largest_step(wave[part.start..part.end])))
}
