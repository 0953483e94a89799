// An entry of the dictionary, with its shorthand expanded.
import ./signs { Pose, Side, Step }

// Brazil's states, and br for a sign that's used in the whole country.
pub type Region =
  | br
  | ac
  | al
  | am
  | ap
  | ba
  | ce
  | df
  | es
  | go
  | ma
  | mg
  | ms
  | mt
  | pa
  | pb
  | pe
  | pi
  | pr
  | rj
  | rn
  | ro
  | rr
  | rs
  | sc
  | se
  | sp
  | to

pub fn Region.code(self) -> Text { @name.upper_ascii() }

pub data Entry { line: Int, word: Text, region: Region, dominant: Side, steps: List<Step> }

pub data Hands { right: Pose?, left: Pose? }

pub fn Entry.hands(self) -> List<Hands> {
  @steps.map(step => match @dominant {
    :right => Hands { right: step.dominant, left: step.other }
    :left => Hands { right: step.other, left: step.dominant }
  })
}
