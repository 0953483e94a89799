// The notation's shorthand, and how it expands into steps for both hands.
import ./signs { Handshape, Movement, Place, Pose, Step }

pub type Form =
  | spelled_out(Step)
  | one_handed(Pose)
  | mirrored(Pose)
  | alternating(Pose)
  | held(moving: Pose, handshape: Handshape, place: Place)

pub type Times = Int where 1 <= it <= 9
pub data Phrase { form: Form, times: Times = 1 }

fn Form.steps(self) -> List<Step> {
  match self {
    :spelled_out(step) => [step]
    :one_handed(pose) => [Step { dominant: pose, other: none }]
    :mirrored(pose) => [Step { dominant: pose, other: pose.mirror_image() }]
    :alternating(pose) => [
      Step { dominant: pose, other: pose.mirror_image().held_still() },
      Step { dominant: pose.held_still(), other: pose.mirror_image() },
    ]
    :held(moving, handshape, place) => {
      held = Pose { handshape, place, movement: Movement { motion: :still } }
      [Step { dominant: moving, other: held }]
    }
  }
}

pub fn expand(phrases: [Phrase]) -> List<Step> {
  claim result == meaning(phrases)

  phrases.flat_map(phrase => phrase.form.steps().repeat(phrase.times))
}

pub spec fn meaning(phrases: [Phrase]) -> [Step] {
  phrases.flat_map(phrase => longhand(phrase.form).repeat(phrase.times))
}

// The table of forms in NOTATION.md.
pub spec fn longhand(form: Form) -> [Step] {
  match form {
    :spelled_out(step) => [step]
    :one_handed(p) => [both(p, none)]
    :mirrored(p) => [both(p, p.mirror_image())]
    :alternating(p) => {
      q = p.mirror_image()
      [both(p, waiting(q.handshape, q.place)), both(waiting(p.handshape, p.place), q)]
    }
    :held(p, handshape, place) => [both(p, waiting(handshape, place))]
  }
}

spec fn both(dominant: Pose?, other: Pose?) -> Step { Step { dominant, other } }

spec fn waiting(handshape: Handshape, place: Place) -> Pose {
  Pose { handshape, place, movement: Movement { motion: :still, toward: none } }
}

// Two ways to write the same steps can stand in for each other anywhere in an entry.
pub proof fn same_steps_expand_identically(
  before: [Phrase],
  a: [Phrase],
  b: [Phrase],
  after: [Phrase],
) {
  require meaning(a) == meaning(b)
  claim meaning(before + a + after) == meaning(before + b + after)
}
