// Mends clicks, dropouts and clipped peaks in recorded speech.

// A panic would take the editor down with it.
must not panic

import ./choices { Choices }
import ./clicks { default_threshold }
import ./crackle
import ./durations { SampleRate }
import ./rebuilding
import ./repairs { Draft }
import ./search { find_clipping, find_damage }

pub type Damage = repairs.Damage
pub type EditorMark = choices.EditorMark
pub type Scope = choices.Scope

// Start from `default_settings`, and change what you need.
pub data Settings {
  // Samples per second, from 8,000 to 384,000.
  sample_rate: Int,
  // The most samples in a row that may be rebuilt. With 0, damage is only reported.
  max_length: Int,
  // For clipping that isn't quite flat, as from a preamplifier: the distance from zero, from 1 to
  // 32,768, at which a peak counts as clipped. Tops that are flat to within 2 either way are
  // found without it.
  clip_level: Int?,
  // How many times the usual prediction error a click has to be. It has to be more than 1. Lower
  // values find fainter clicks, and take more of the voice for clicks. Static, thumps, and
  // bursts of noise that overload the recorder, are found whatever it is. Above 10, a plain click
  // has to leap further too, in proportion.
  click_threshold: F64,
  // The distance from zero, from 1 to 32,767, at which repairs are held. It plays no part in
  // finding damage. With none, they're held at full scale.
  peak_level: Int?,
}

// The setting that was out of range.
pub type BadSetting = sample_rate | max_length | clip_level | click_threshold | peak_level

// Why a call with marks was refused. A bad mark is given by its place in the list, from 0.
pub type Refusal = bad_setting(BadSetting) | bad_mark(Size)

spec fn is_valid(settings: Settings) -> Bool {
  8_000 <= settings.sample_rate <= 384_000
    and settings.max_length >= 0
    and (settings.clip_level is not some(level) or 1 <= level <= 32_768)
    and settings.click_threshold > 1.0
    and (settings.peak_level is not some(peak) or 1 <= peak <= 32_767)
}

// Returns settings that mend damage of up to 10 ms.
export fn default_settings(sample_rate: Int) -> Settings {
  Settings {
    sample_rate,
    max_length: sample_rate / 100,
    clip_level: none,
    click_threshold: default_threshold,
    peak_level: none,
  }
}

// Repairs one channel of a recording in place, and lists all the damage that it found, in order.
// If memory runs out partway, the buffer may hold repairs that were never listed.
export fn repair(edit samples: [i16], settings: Settings) -> List<Damage> fails BadSetting {
  claim terminates
  claim succeeds == is_valid(settings)
  claim if fails { samples == old samples }
  claim if succeeds { repairs.is_orderly(result, samples.size) }
  claim if succeeds { repairs.only_repairs_differ(result, old samples, samples) }
  claim if succeeds {
    repairs.respects_limit(result, settings.max_length, old samples, samples)
  }

  claim if succeeds { repairs.peaks_only_grow(result, old samples, samples) }

  // The list has just what the detectors found.
  claim if succeeds {
    repairs.lists_damage(result, find_damage(old samples, settings, settings.sample_rate))
  }

  // A sample that's found clipped doesn't shrink, whatever else is found there.
  claim if succeeds {
    spec plain =
      crackle.find_plain_clicks(old samples, settings.click_threshold, settings.sample_rate)
    spec peaks = find_clipping(old samples, plain, settings, settings.sample_rate)
    repairs.clipped_samples_only_grow(peaks, old samples, samples)
  }

  claim if succeeds and settings.peak_level is some(level) {
    repairs.stays_within(level, old samples, samples)
  }

  claim if succeeds and settings.peak_level is not none {
    repairs.capped_repairs_differ(result, old samples, samples)
  }

  // What's written to the buffer is the solver's estimate, held to the range. proved.stet says what
  // a peak level changes, here and in which stretches have no headroom.
  claim if succeeds and settings.peak_level is none {
    spec found = find_damage(old samples, settings, settings.sample_rate)
    repairs.holds_estimates(result, found, old samples, samples)
  }

  claim if succeeds { repairs.only_repairs_are_capped(result) }

  // Damage within the limit is mended, unless it can't be.
  claim if succeeds { repairs.turns_none_down(result) }
  claim if succeeds and settings.peak_level is none {
    repairs.explains_no_headroom(result, settings.max_length, old samples)
  }

  claim if succeeds {
    spec found = find_damage(old samples, settings, settings.sample_rate)
    repairs.explains_no_context(result, found, settings.sample_rate) or rebuilding.solve failed _
  }

  rate = checked_rate(settings)
  found = find_damage(samples, settings, rate)
  limit = min(settings.max_length, samples.size)
  level = settings.peak_level else return repairs.mend_damage(edit samples, found, limit, rate)

  recorded = copy samples
  report = repairs.mend_damage(edit samples, found, limit, rate)
  repairs.hold_repairs(edit samples, report, recorded, found, found, level)
}

// Repairs as `repair` does, with the editor's say in what's damage and what's to be left alone.
// Turning down one repair changes no other.
export fn repair_with_marks(
  edit samples: [i16],
  settings: Settings,
  marks: [EditorMark],
  scope: Scope,
) -> List<Damage> fails Refusal {
  claim terminates
  claim succeeds == (is_valid(settings) and choices.all_fit(marks, samples.size))
  claim if fails { samples == old samples }
  claim (fails :bad_setting(_)) == not is_valid(settings)
  claim if fails :bad_mark(place) {
    place < marks.size
      and marks[place].is_bad(samples.size)
      and choices.all_fit(marks[..place], samples.size)
  }

  claim if succeeds { repairs.spares_kept_samples(marks, old samples, samples) }
  claim if succeeds {
    repairs.respects_choices(result, settings.max_length, marks, scope)
  }

  // What isn't turned down comes from a draft, in which keep marks and the scope play no part.
  claim if succeeds {
    spec found = find_damage(old samples, settings, settings.sample_rate)
    spec states = choices.with_marks(found, marks)
    spec limit = min(settings.max_length, samples.size)
    spec full = Draft.new(old samples, found, states, limit, settings.sample_rate)
    spec whole = if settings.peak_level is some(level) {
      full.held_at(level, old samples, found, states)
    } else {
      full
    }

    repairs.only_turns_down(whole.report, whole.samples, result, samples)
  }

  // The rest are the claims of `repair`, of the damage that's found or marked.
  claim if succeeds { repairs.is_orderly(result, samples.size) }
  claim if succeeds { repairs.only_repairs_differ(result, old samples, samples) }
  claim if succeeds {
    repairs.respects_limit(result, settings.max_length, old samples, samples)
  }

  claim if succeeds { repairs.peaks_only_grow(result, old samples, samples) }
  claim if succeeds { repairs.only_repairs_are_capped(result) }
  claim if succeeds and settings.peak_level is some(level) {
    repairs.stays_within(level, old samples, samples)
  }

  claim if succeeds and settings.peak_level is not none {
    repairs.capped_repairs_differ(result, old samples, samples)
  }

  claim if succeeds and settings.peak_level is none {
    repairs.explains_no_headroom(result, settings.max_length, old samples)
  }

  claim if succeeds {
    spec plain =
      crackle.find_plain_clicks(old samples, settings.click_threshold, settings.sample_rate)
    spec peaks = find_clipping(old samples, plain, settings, settings.sample_rate)
    repairs.clipped_samples_only_grow(peaks, old samples, samples)
  }

  claim if succeeds {
    spec found = find_damage(old samples, settings, settings.sample_rate)
    spec states = choices.with_marks(found, marks)
    repairs.lists_damage(result, states)
      and repairs.clipped_samples_only_grow(states, old samples, samples)
      and (repairs.explains_no_context(result, states, settings.sample_rate)
        or rebuilding.solve failed _)
  }

  claim if succeeds and settings.peak_level is none {
    spec found = find_damage(old samples, settings, settings.sample_rate)
    repairs.holds_estimates(result, choices.with_marks(found, marks), old samples, samples)
  }

  rate = checked_rate(settings) catch setting { fail :bad_setting(setting) }
  size = samples.size
  if marks.find_where(mark => not mark.fits(size)) is some(place) { fail :bad_mark(place) }

  found = find_damage(samples, settings, rate)
  states = choices.with_marks(found, marks)
  var draft = Draft.new(samples, found, states, min(settings.max_length, size), rate)
  if settings.peak_level is some(level) { draft = draft.held_at(level, samples, found, states) }
  draft.apply(edit samples, Choices.new(marks, scope, size))
}

// Returns the sample rate, if all of the settings are in range.
fn checked_rate(settings: Settings) -> SampleRate fails BadSetting {
  rate = SampleRate.of(settings.sample_rate) else fail :sample_rate
  if settings.max_length < 0 { fail :max_length }
  if settings.clip_level is some(level) and not (1 <= level <= 32_768) { fail :clip_level }
  if not (settings.click_threshold > 1.0) { fail :click_threshold }
  if settings.peak_level is some(level) and not (1 <= level <= 32_767) { fail :peak_level }
  rate
}
