import json
import math { tau }
import test_tabs { open_tab }

// As in recorder.js, whose clock says 1 s when the tone is asked for.
const samples_a_ms = 16

fn between(samples: [F64], from_ms: Int, to_ms: Int) -> [F64] {
  samples[from_ms * samples_a_ms..to_ms * samples_a_ms]
}

// The amplitude of the sine wave that the samples hold at this frequency.
fn strength(samples: [F64], hertz: Int) -> F64 {
  var sine = 0.0, cosine = 0.0
  for i, sample in samples {
    angle = tau * F64(hertz * i) / F64(1000 * samples_a_ms)
    sine += sample * angle.sin()
    cosine += sample * angle.cos()
  }

  2.0 * (sine * sine + cosine * cosine).sqrt() / F64(samples.size)
}

test "the red ball's A4 is silent for its delay, and then strongest at 440 Hz" with test_tabs {
  set_time_limit(120s)
  tab = open_tab("/")
  tab.click("Play the red ball's A4 in half a second")
  samples = json.decode<List<F64>>(tab.downloads()[0].text())

  // The tone that was taken back would have begun at 1,250 ms.
  expect between(samples, 0, 1500).all(sample => sample == 0.0)

  // The limiter looks ahead, which holds the sound back by 6 ms.
  expect between(samples, 1500, 1515).any(sample => sample.abs() > 0.05)

  tone = between(samples, 1500, 1700)
  every_five_hertz = List.filled_by(1600, i => 5 * i)
  expect every_five_hertz.max_by(hertz => strength(tone, hertz)) == 440
  expect strength(tone, 440) > 0.05
}
