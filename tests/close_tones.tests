// Close tones and short hops can pass for a crossing, and the README's settings prevent that.

import stft { Following, Spectrogram, TrackRules }
import ../src/models { Sine }
import ./helpers {
  clear_only, followed, glide_and_hum, settings, sizes_of, spectrogram_of, times_of,
}

fn close_tones(hop: Int, apart: F64, upper_amplitude: F64 = 1.0) -> Spectrogram {
  spectrogram_of([Sine(1000.0), Sine(1000.0 + apart, upper_amplitude)], hop: hop)
}

test "close tones whose courses don't meet aren't blended" {
  tracks = close_tones(hop: 128, apart: 50.0).tracks(followed())
  expect sizes_of(tracks) == [250, 250]
  expect tracks.map(track => track.peaks.count(peak => peak.is_blended)) == [0, 0]
}

test "close tones that never cross have nothing to leave out" {
  spectrogram = close_tones(hop: 128, apart: 50.0)
  tracks = spectrogram.tracks(clear_only)
  expect sizes_of(tracks) == [250, 250]
  expect tracks == spectrogram.tracks(followed())
}

// The settings that the README advises for close tones, at any hop.
fn advised_for(hop: Int) -> TrackRules {
  followed(Following {
    ..settings,
    memory: max(64, 8 * 512 / hop),
    max_crossing: 50 * 512 / hop,
    leave_out_blended: true,
  })
}

const longer_memory = followed(Following { ..settings, memory: 64, leave_out_blended: true })

test "close tones that wobble pass for a crossing, unless the memory is longer" {
  spectrogram = close_tones(hop: 128, apart: 36.0)
  expect sizes_of(spectrogram.tracks(clear_only)) == [68, 68]
  for rules in [longer_memory, advised_for(hop: 128)] {
    expect sizes_of(spectrogram.tracks(rules)) == [250, 250]
  }

  for max_crossing in [80, 0] {
    following = Following { ..settings, max_crossing, leave_out_blended: true }
    expect sizes_of(spectrogram.tracks(followed(following))) == [250, 250]
  }
}

test "at a short hop, the default memory breaks tones that are farther apart" {
  spectrogram = close_tones(hop: 32, apart: 50.0)
  expect spectrogram.tracks(clear_only).size == 4
  for rules in [longer_memory, advised_for(hop: 32)] {
    expect sizes_of(spectrogram.tracks(rules)) == [1000, 1000]
  }
}

test "at a short hop, a real crossing needs a longer max_crossing too" {
  spectrogram = spectrogram_of(glide_and_hum, hop: 32)
  expect spectrogram.tracks(longer_memory)[1].strongest().amplitude.is_near(0.435, 0.004)
  tracks = spectrogram.tracks(advised_for(hop: 32))
  expect tracks.map(times_of) == [(0.0, 3.996), (0.0, 3.996)]
  expect tracks[0].strongest().amplitude.is_near(1.0, 0.01)
  expect tracks[1].strongest().amplitude.is_near(0.404, 0.004)
}

type Halvings = Int where 1 <= it <= 4
type Closeness = Int where 40 <= it <= 70

test "the README's settings keep close tones whole and apart, at a hop from 1/16 to half the size" (
  halvings: Halvings,
  apart: Closeness,
  is_equal: Bool,
) {
  hop = 512 >> halvings
  tracks = close_tones(hop, F64(apart), if is_equal { 1.0 } else { 0.4 }).tracks(advised_for(hop))
  expect tracks.size == 2
  for track in tracks {
    // The signal's ends can merge the tones, in frames that hang over them.
    inner = track.peaks.filter(peak => 0.032 <= peak.time <= 3.968)
    expect inner.size == 31_488 / hop + 1
    is_lower = inner[0].frequency < 1020.0
    expect inner.all(peak => (peak.frequency < 1020.0) == is_lower)
  }
}
