part of spelling

// A text spells only one thing. Each form is told from the others by its symbol.

pub proof fn spells_one_list_of_phrases(a: [u8], x: [Phrase], y: [Phrase]) {
  require spells_phrases(a, x), spells_phrases(a, y)
  claim x == y

  prove every at in 0..x.size { x[at] == y[at] } by {
    spells_one_form(a.parts(';')[at].cut('*').0.trim_chars(blanks), x[at].form, y[at].form)
  }
}

pub proof fn spells_one_form(a: [u8], x: Form, y: Form) {
  require spells_form(a, x), spells_form(a, y)
  claim x == y

  has_symbol_of(a, x)
  has_symbol_of(a, y)
  match (x, y) {
    (:spelled_out(p), :spelled_out(q)) => {
      spells_one_hand(a.cut('&').0, p.dominant, q.dominant)
      spells_one_hand(after(a, '&'), p.other, q.other)
    }
    (:one_handed(p), :one_handed(q)) => spells_one_hand(a, p, q)
    (:mirrored(p), :mirrored(q)) | (:alternating(p), :alternating(q)) =>
      spells_one_hand(a[1..], p, q)
    (:held(p, _, _), :held(q, _, _)) => spells_one_hand(a.cut('/').0, p, q)
    else => {}
  }
}

proof fn spells_one_hand(a: [u8], x: Pose?, y: Pose?) {
  require spells_hand(a, x), spells_hand(a, y)
  claim x == y
}

// Each form has its own symbol, and no other's.
proof fn has_symbol_of(a: [u8], form: Form) {
  require spells_form(a, form)
  claim a.has('&') == (form is :spelled_out(_)) and a.has('/') == (form is :held(_, _, _))
  claim a.has('=') == (form is :mirrored(_)) and a.has('~') == (form is :alternating(_))

  match form {
    :spelled_out(step) => {
      hand_has_no_symbol(a.cut('&').0, step.dominant)
      hand_has_no_symbol(after(a, '&'), step.other)
    }
    :one_handed(pose) => hand_has_no_symbol(a, pose)
    :mirrored(pose) | :alternating(pose) => hand_has_no_symbol(a[1..], pose)
    :held(pose, handshape, place) => {
      hand_has_no_symbol(a.cut('/').0, pose)
      held_hand_has_no_symbol(after(a, '/'), handshape, place)
    }
  }
}

proof fn hand_has_no_symbol(a: [u8], hand: Pose?) {
  require spells_hand(a, hand)
  claim every byte in a { byte is not '&' | '/' | '=' | '~' }
}

proof fn held_hand_has_no_symbol(a: [u8], handshape: Handshape, place: Place) {
  require spells_held_hand(a, handshape, place)
  claim every byte in a { byte is not '&' | '/' | '=' | '~' }
}
