// Every sound is a few sine waves that die away. A note with no ball is a piano's, and each ball
// has an instrument of its own, so that coloring the tangle lets the ear pull it apart.
import ./coloring { Color }
import ./pitch

pub type Tone = piano(key: Int) | bounce(key: Int, color: Color) | thud

pub fn Tone.key(self) -> Int? {
  match self {
    :piano(key) | :bounce(key, _) => key
    :thud => none
  }
}

// `attack` and `decay` are in seconds.
pub data Wave { hertz: F64, level: F64, attack: F64, decay: F64 }

// Each overtone is a multiple of the note's frequency, and its share of the volume.
data Instrument { overtones: List<(F64, F64)>, attack: F64 = 0.004, decay: F64 }

const piano = Instrument {
  overtones: [(1, 6), (1.002, 3), (2, 4), (3.004, 2), (4.01, 1)],
  decay: 1.8,
}

const marimba = Instrument { overtones: [(1, 10), (4, 3), (9.2, 0.6)], decay: 1.1 }
const bell = Instrument { overtones: [(1, 6), (2, 2), (3, 1), (5.4, 1)], decay: 2.6 }
const flute = Instrument { overtones: [(1, 8), (2, 3), (3, 1)], attack: 0.06, decay: 1.2 }

const harpsichord = Instrument {
  overtones: [(1, 4), (2, 4), (3, 3), (4, 3), (6, 2), (8, 1)],
  decay: 1.6,
}

const clarinet = Instrument {
  overtones: [(1, 6), (3, 4), (5, 2), (7, 1)],
  attack: 0.04,
  decay: 1.3,
}

const steel_pan = Instrument {
  overtones: [(1, 5), (2.01, 5), (3.02, 2)],
  attack: 0.015,
  decay: 1.2,
}

const vibraphone = Instrument { overtones: [(1, 6), (1.01, 3), (4, 2)], decay: 2.4 }
const music_box = Instrument { overtones: [(1, 6), (2, 1), (6.27, 2)], decay: 1.5 }
const drum = Instrument { overtones: [(1, 5), (1.59, 3), (2.3, 2), (3.6, 1)], decay: 0.3 }

// A thud stands in for a smudged note, so it has the same pitch whichever key that is.
const thud_hertz = 105.0

table instrument_of(color: Color) -> Instrument {
  :red    => marimba
  :blue   => bell
  :gold   => flute
  :green  => harpsichord
  :violet => clarinet
  :orange => steel_pan
  :teal   => vibraphone
  :pink   => music_box
}

pub fn Tone.waves(self) -> List<Wave> {
  match self {
    :piano(key) => piano.waves(pitch.hertz(key))
    :bounce(key, color) => instrument_of(color).waves(pitch.hertz(key))
    :thud => drum.waves(thud_hertz)
  }
}

// The levels add up to 1, and higher overtones die sooner, as a real instrument's do.
fn Instrument.waves(self, hertz: F64) -> List<Wave> {
  total = @overtones.sum(((_, share)) => share)
  @overtones.map(((multiple, share)) => Wave {
    hertz: hertz * multiple,
    level: share / total,
    attack: @attack,
    decay: @decay / multiple.sqrt(),
  })
}
