// What's heard on each beat. It goes by the player's coloring, so it never gives the answer away.
import ./coloring { Color, Coloring, Mark }
import ./voices { Tone }

pub type Part = everyone | solo(Color)

pub fn Part.includes(self, color: Color) -> Bool { self == :everyone or self == :solo(color) }

pub data Cue { beat: Int, tone: Tone }

pub fn cues(work: Coloring, part: Part) -> List<Cue> {
  var all = List<Cue>()
  for index, note in work.sheet.notes {
    if work.mark_on(index) is some(Mark { spot, color }) {
      if part.includes(color) {
        all.push(Cue { beat: spot.beat, tone: :bounce(spot.key, color) })
      }
    } else if part is :everyone {
      spot = note.spots[0]
      all.push(Cue {
        beat: spot.beat,
        tone: if note.is_smudge() { :thud } else { :piano(spot.key) },
      })
    }
  }

  all.sorted_by(cue => cue.beat)
}
