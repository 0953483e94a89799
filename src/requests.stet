// What a teacher asks of a lesson.
import ./compare { Feature }
import ./entries { Region }

pub data Request { words: List<Text>, region: Region, focus: Focus, count: Int }

// Which pairs a lesson, or one part of it, is about.
pub type Focus =
  | mixed          // the easiest pairs, whatever their feature
  | only(Feature)  // this feature's pairs
  | each           // a part for each feature

// Each part's own focus, in the order that they're printed. Without `each`, a lesson is one part.
pub fn Focus.parts(self) -> List<Focus> {
  if self == :each { [:only(:handshape), :only(:place), :only(:movement)] } else { [self] }
}
