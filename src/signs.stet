// What the hands do in a sign, with no shorthand left.

// The signer's own left and right.
pub table Side | code: Str {
  left         | "<"
  right        | ">"
}

pub fn Side.opposite(self) -> Side {
  if self == :left { :right } else { :left }
}

pub table Handshape | code: Str {
  a                 | "A"
  b                 | "B"
  c                 | "C"
  d                 | "D"
  e                 | "E"
  f                 | "F"
  g                 | "G"
  i                 | "I"
  l                 | "L"
  m                 | "M"
  n                 | "N"
  o                 | "O"
  p                 | "P"
  r                 | "R"
  s                 | "S"
  t                 | "T"
  u                 | "U"
  v                 | "V"
  w                 | "W"
  x                 | "X"
  y                 | "Y"
  one               | "1"
  four              | "4"
  five              | "5"
}

// Whether a code is followed by `<` or `>`.
pub type SideRule = forbidden | required | optional

pub table SideRule.allows(self, side: Side?) -> Bool {
  :forbidden | some(_) => false
  :required  | none    => false
  _          | _       => true
}

pub table Area | code: Str  | side_rule: SideRule {
  forehead     | "testa"    | :forbidden
  nose         | "nariz"    | :forbidden
  mouth        | "boca"     | :forbidden
  chin         | "queixo"   | :forbidden
  belly        | "barriga"  | :forbidden
  eye          | "olho"     | :required
  ear          | "orelha"   | :required
  cheek        | "bochecha" | :required
  shoulder     | "ombro"    | :required
  chest        | "peito"    | :optional
  neutral      | "neutro"   | :optional
}

pub table Motion | code: Str | side_rule: SideRule {
  still          | "parado"  | :forbidden
  tap            | "toque"   | :forbidden
  up             | "cima"    | :forbidden
  down           | "baixo"   | :forbidden
  away           | "frente"  | :forbidden
  back           | "tras"    | :forbidden
  open           | "abre"    | :forbidden
  close          | "fecha"   | :forbidden
  twist          | "torce"   | :forbidden
  straight       | "reto"    | :required
  arc            | "arco"    | :required
  circle         | "circulo" | :required
}

// These rules leave one way to record each place and movement, so `==` compares what they mean.
pub data Place { area: Area, side: Side? = none } where area.side_rule.allows(side)
pub data Movement { motion: Motion, toward: Side? = none } where motion.side_rule.allows(toward)

// What one hand does in one step.
pub data Pose { handshape: Handshape, place: Place, movement: Movement }

pub fn Pose.mirror_image(self) -> Pose {
  claim result.handshape == @handshape
  claim result.place.area == @place.area and is_reflected(@place.side, result.place.side)
  claim result.movement.motion == @movement.motion
  claim is_reflected(@movement.toward, result.movement.toward)

  Pose {
    handshape: @handshape,
    place: Place { ..@place, side: @place.side?.opposite() },
    movement: Movement { ..@movement, toward: @movement.toward?.opposite() },
  }
}

spec fn is_reflected(before: Side?, after: Side?) -> Bool {
  if before is none { after is none } else { after is not none and after != before }
}

// The same handshape in the same place, without moving.
pub fn Pose.held_still(self) -> Pose { Pose { ..self, movement: Movement { motion: :still } } }

// A hand that's none is at rest.
pub data Step { dominant: Pose?, other: Pose? }

pub fn Place.code(self) -> Text { @area.code + (@side?.code else "") }
pub fn Movement.code(self) -> Text { @motion.code + (@toward?.code else "") }
pub fn Pose.code(self) -> Text { "{@handshape.code}.{@place.code()}.{@movement.code()}" }

pub fn hand_code(hand: Pose?) -> Text { hand?.code() else "-" }
