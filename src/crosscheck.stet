// Checks this program's expansions against the old reader's.
import ./dictionary
import ./entries { Entry }
import ./legacy { Legacy, OldEntry, OldPose, OldStep }
import ./signs { Pose }

pub data Disagreement { messages: List<Text> } where messages.size > 0

// Reads a dictionary with both readers, and fails unless they find the same entries.
pub fn read(text: Str) -> List<Entry> {
  claim if succeeds { result == dictionary.read(text) }
  claim if succeeds { Legacy.read(text) returned in_old_form(result) }

  found = dictionary.read(text)
  ours = in_old_form(found)
  theirs = Legacy.read(text) catch e {
    fail Disagreement { messages: ["only the old reader refuses {e.reason}"] }
  }

  if ours != theirs { fail Disagreement { messages: differences(ours, theirs) } }
  found
}

pub fn in_old_form(found: [Entry]) -> List<OldEntry> {
  found.map(entry => OldEntry {
    line: entry.line,
    word: entry.word,
    region: entry.region.code,
    hand: entry.dominant.code + if entry.is_marked { "!" } else { "" },
    steps: entry.hands().map(hands => OldStep {
      right: hands.right.map(pose => old_pose(pose)),
      left: hands.left.map(pose => old_pose(pose)),
    }),
  })
}

fn old_pose(pose: Pose) -> OldPose {
  OldPose {
    handshape: pose.handshape.code,
    place: pose.place.code(),
    movement: pose.movement.code(),
  }
}

// Entries are paired by line, so that one missing entry doesn't make all the later ones differ.
fn differences(ours: [OldEntry], theirs: [OldEntry]) -> List<Text> {
  our_lines = ours.group_by(entry => entry.line)
  their_lines = theirs.group_by(entry => entry.line)
  var messages = List<Text>()
  for line in Set.of(our_lines.keys() + their_lines.keys()).keys().sorted() {
    new = our_lines.get(line)
    previous = their_lines.get(line)
    if new == previous { continue }
    messages.push("line {line}: the new reader finds {describe(new)}")
    messages.push("line {line}: the old reader finds {describe(previous)}")
  }

  if messages.is_empty() { ["the old reader finds the entries in another order"] } else { messages }
}

fn describe(on_line: read List<OldEntry>?) -> Text {
  (on_line else return "nothing")
    .map(entry => {
      steps = entry.steps.map(
        step => "right {describe_hand(step.right)}, left {describe_hand(step.left)}"
      )
      "{entry.word} | {entry.region} | {entry.hand} | {steps.join(" ; ")}"
    })
    .join(" and ")
}

fn describe_hand(hand: OldPose?) -> Text {
  pose = hand else return "-"
  "{pose.handshape}.{pose.place}.{pose.movement}"
}
