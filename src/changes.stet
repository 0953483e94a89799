// What a learner has to tell apart in a contrasting pair.
import ./compare { Feature }
import ./entries { Entry }
import ./signs { Handshape, Movement, Place, Pose }

// One of a pose's three codes.
type Code = handshape(Handshape) | place(Place) | movement(Movement)

pub type Change { earlier: Code, later: Code }

pub fn Change.text(self) -> Text { "{code_text(@earlier)} vs {code_text(@later)}" }

// Lists the codes of this feature that differ, leaving out repeats and their mirror images.
pub fn between(earlier: Entry, later: Entry, feature: Feature) -> List<Change> {
  require earlier.steps.size == later.steps.size

  var found = List<Change>()
  for at in 0..earlier.steps.size {
    a = earlier.compared_step(at)
    b = later.compared_step(at)
    for hands in [(a.dominant, b.dominant), (a.other, b.other)] {
      (some(x), some(y)) = hands else continue
      change = change_of(x, y, feature)
      if change.earlier == change.later or found.has(change) { continue }
      if not found.has(change_of(x.mirror_image(), y.mirror_image(), feature)) {
        found.push(change)
      }
    }
  }

  found
}

fn change_of(earlier: Pose, later: Pose, feature: Feature) -> Change {
  Change { earlier: code_of(earlier, feature), later: code_of(later, feature) }
}

fn code_of(pose: Pose, feature: Feature) -> Code {
  match feature {
    :handshape => :handshape(pose.handshape)
    :place => :place(pose.place)
    :movement => :movement(pose.movement)
  }
}

fn code_text(code: Code) -> Text {
  match code {
    :handshape(handshape) => handshape.code
    :place(place) => place.code()
    :movement(movement) => movement.code()
  }
}
