// The search for damage, stage by stage. A sample keeps the first kind of damage that a stage gives
// it. One kind can hide or mimic another, so most stages see a copy of the recording with something
// taken out. Those copies only guide the search, and the repairs start from what was recorded.
//
// The list calls all of these clicks. Each has its own detector, since the others would miss it.
//
// - clicks.stet finds a click of any shape by its prediction errors, even a faint one. But it has
//   to stand out from the errors near it, be over within 30 ms, and be hard to predict throughout.
// - crackle.stet finds plain clicks, of up to four samples, by their leaps. A crackle is a run of
//   them, so close that they'd raise the usual error until none stood out. Clicks that are too
//   close to tell apart are a cluster. To cover a click is to put an estimate of the speech in its
//   place, and to bridge it is to draw a straight line across it.
// - ticks.stet finds a brief fault in hiss or a quiet voice, by its level. By their errors, close
//   ticks would be taken together with the pause between them.
// - squares.stet finds a leap that stays and then leaps back. Its errors only show the two leaps.
// - thumps.stet finds a leap that drifts back. Its errors only show the leap.
// - static.stet finds noise that lasts so long that a predictor learns to expect it.
// - overloads.stet finds a burst of noise that reached the ceiling, and passed for clipped peaks.

import ./clicks
import ./clipping
import ./crackle { Click }
import ./dropouts
import ./durations { SampleRate }
import ./mend { Settings }
import ./overloads
import ./silences
import ./squares
import ./states { State, keeps_damage }
import ./static
import ./thumps
import ./ticks

// Returns the state of each sample.
internal fn find_damage(recorded: [i16], settings: Settings, rate: SampleRate) -> List<State> {
  // What's clipped after stage 2 stays so, and no later stage finds more.
  spec plain_clicks = crackle.find_plain_clicks(recorded, settings.click_threshold, rate)
  claim keeps_damage(find_clipping(recorded, plain_clicks, settings, rate), result)

  threshold = settings.click_threshold

  // 1. Plain clicks are found first, since they'd mislead every other stage.
  plain = crackle.find_plain_clicks(recorded, threshold, rate)

  // 2. Clipping comes before dropouts, because a flat top also looks like one.
  var states = find_clipping(recorded, plain, settings, rate)

  // 3. Thumps are found with the crackle covered. Most recordings have none, and aren't copied.
  covered = crackle.covered(recorded, plain)
  without_crackle = if covered is some(sound) { sound[..] } else { recorded }
  all_thumps = thumps.find_thumps(without_crackle, rate)

  // 4. A dropout may have silenced a thump's tail, and then it only shows with the thump left in.
  thumps.mark_dropouts_among(without_crackle, all_thumps, edit states, rate)

  // From here on the thumps are out too, or a pause before one could be taken for a dropout, and a
  // consonant for a click.
  leveled = thumps.leveled(without_crackle, all_thumps)
  without_thumps = if leveled is some(sound) { sound[..] } else { without_crackle }

  // 5. Dropouts are found with the ticks out as well, since one would split a gap. They come before
  // clicks, because their edges look like clicks.
  without_ticks = ticks.erased(without_thumps, states, rate)
  dropouts.mark_dropouts(without_ticks, edit states, rate)

  // 6. The ticks are where those two sounds differ.
  ticks.mark_ticks(without_thumps, without_ticks, edit states, threshold, rate)

  // 7. The other clicks are found with the ticks back in. Any sound stands out from digital
  // silence, so the speech and each silent end are searched apart. Prediction comes last, so that
  // it doesn't learn from the damage that's known by then.
  for part in silences.parts(without_thumps, rate) {
    sound = without_thumps[part.start..part.end]
    static.mark_static(sound, edit states[part.start..part.end], rate)
    squares.mark_squares(sound, edit states[part.start..part.end], threshold, rate)
    clicks.mark_unpredicted_clicks(sound, edit states[part.start..part.end], threshold, rate)
  }

  // 8. Thumps and plain clicks are marked last, so that the sound under them could be searched.
  thumps.mark_thumps(all_thumps, edit states, rate)
  crackle.mark_plain_clicks(recorded, plain, edit states, rate)
  states
}

// Returns the states after stage 2. It's a function of its own so that claims can name them.
internal fn find_clipping(
  recorded: [i16],
  plain: [Click],
  settings: Settings,
  rate: SampleRate,
) -> List<State> {
  proved require crackle.are_within(plain, recorded.size)
  claim result.size == recorded.size

  // Peaks are found with the plain clicks bridged, or those could pass for a ceiling or hide one.
  bridged = crackle.bridged(recorded, plain)
  var states = clipping.find_peaks(bridged, settings.clip_level, rate)

  // Noise and clicks can reach the ceiling too, and they have to be free to shrink.
  overloads.mark_noise_bursts(bridged, edit states, rate)
  crackle.unclip(recorded, plain, edit states)
  states
}
