// The older Python code in legacy/libras.py. legacy.py answers the port.

// The old code keeps everything as text, and nothing here assumes that its codes are valid.
pub data OldPose { handshape: Text, place: Text, movement: Text }
pub data OldStep { right: OldPose?, left: OldPose? }
pub data OldEntry { line: Int, word: Text, region: Text, hand: Text, steps: List<OldStep> }

pub data Refused { reason: Text }

pub port Legacy {
  read(text: Str) readonly -> List<OldEntry> fails Refused

  // Returns a line for each entry.
  write(entries: [OldEntry], use_shorthand: Bool) readonly -> List<Text>
}
