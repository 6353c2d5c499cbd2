// The states that a press on a note goes through, by mouse or by finger.
import ./ball { Spot }
import ./layout { Point }
import ./verdict { Verdict }

// Which pointer is down, on which note, and where that was in the window.
pub data Grip { pointer: Int, from: Spot, pressed_at: (F64, F64) }

// The browser ends a press with a click on the note where it began, even if it was a throw. So the
// state outlasts the press, to say whether that click is a tap.
pub type Press =
  | idle                      // No pointer is down, and the last press, if any, was a tap.
  | tap_or_throw(Grip)        // It's down, and hasn't left its note.
  | tap_only(Grip)            // It hasn't left its note, and can no longer become a throw.
  | aiming(Grip, tip: Point)  // It has left its note, so it's a throw even if it comes back.
  | refused(Verdict)          // It was let go as a throw that can't be made, and the page says why.
  | spent                     // It was no tap, and has nothing left to do or to show.

// This is none unless the pointer is still being followed.
pub fn Press.grip(self) -> Grip? {
  match self {
    :tap_or_throw(grip) | :tap_only(grip) | :aiming(grip, _) => grip
    :idle | :refused(_) | :spent => none
  }
}

pub fn Press.is_a_tap(self) -> Bool { self is :idle | :tap_or_throw(_) | :tap_only(_) }

pub fn Press.moved(self, tip: Point, is_off_its_note: Bool) -> Press {
  match self {
    :tap_or_throw(grip) if is_off_its_note => :aiming(grip, tip)
    :tap_only(_) if is_off_its_note => :spent
    :aiming(grip, _) => :aiming(grip, tip)
    else => self
  }
}

// `verdict` is on the throw that's being aimed, if it's aimed at another note.
pub fn Press.released(self, verdict: Verdict?) -> Press {
  if @is_a_tap() { return :idle }
  match verdict {
    some(:accepted(_)) | none => :spent
    some(refusal) => :refused(refusal)
  }
}

pub fn Press.without_its_throw(self) -> Press {
  match self {
    :tap_or_throw(grip) | :tap_only(grip) => :tap_only(grip)
    :aiming(_, _) | :refused(_) | :spent => :spent
    :idle => :idle
  }
}

pub fn Press.called_off(self) -> Press {
  if self is :idle { :idle } else { :spent }
}
