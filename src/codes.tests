// Holds both readers' codes to the ones that NOTATION.md lists. The generated entries can't do
// that, since they come from this program's own types.
import ./crosscheck
import ./dictionary
import ./entries { Region }
import ./legacy { Legacy }
import ./signs { Area, Handshape, Motion }

const page: [u8] = embed "../NOTATION.md"

// The codes between backticks in the rest of the line of NOTATION.md that has this label.
fn listed(label: Str) -> List<Text> {
  (_, some(rest)) = page.utf8_lossy().cut_text(label) else panic("NOTATION.md lacks {label}")
  var codes = List<Text>()
  for index, piece in rest.cut('\n').0.split('`').list() {
    if index % 2 == 1 { codes += piece.words().map(code => copy code) }
  }

  codes
}

fn with_sides(codes: [Text]) -> List<Text> { codes.flat_map(code => ["{code}<", "{code}>"]) }

// Each reader has to accept the listed codes and keep them as they are, and refuse the other
// candidates. The code goes where the line has a question mark.
fn expect_just(codes: [Text], candidates: [Text], line: Str) {
  for code in codes + candidates {
    text = line.replace("?", code)
    if codes.has(code) {
      expect Legacy.write(crosscheck.in_old_form(crosscheck.read(text)), false) == [text]
    } else {
      expect dictionary.read(text) fails _
      expect Legacy.read(text) fails _
    }
  }
}

const capitals = "ABCDEFGHIJKLMNOPQRSTUVWXYZ"

test "the regions are BR, the 26 states and the Federal District" {
  codes = listed("District:") + ["BR"]
  expect codes.size == 28
  expect Region.all.map(region => "{region.code}").sorted() == codes.sorted()

  pairs = capitals.char_list().flat_map(first => capitals.chars.map(second => "{first}{second}"))
  expect_just(codes, pairs + ["", "sp", "S", "SPA"], "A | ? | > | B.boca.abre & -")
}

test "the handshapes are the listed ones" {
  codes = listed("| Handshape |")
  expect Handshape.all.map(handshape => "{handshape.code}").sorted() == codes.sorted()

  characters = "{capitals}{capitals.lower_ascii()}0123456789".chars.map(c => "{c}")
  expect_just(codes, characters + with_sides(codes), "A | BR | > | ?.boca.abre & -")
}

test "the places are the listed ones, each with the sides that it may have" {
  plain = listed("| Place, with no side |")
  sided = listed("| Place, with `<` or `>` |")
  either = listed("| Place, in the middle or with `<` or `>` |")
  all = plain + sided + either
  expect Area.all.map(area => "{area.code}").sorted() == all.sorted()

  codes = plain + either + with_sides(sided + either)
  expect_just(codes, all + with_sides(all + codes), "A | BR | > | B.?.abre & -")
}

test "the movements are the listed ones, each with the sides that it may have" {
  plain = listed("| Movement, with no side |")
  sided = listed("| Movement, toward `<` or `>` |")
  all = plain + sided
  expect Motion.all.map(motion => "{motion.code}").sorted() == all.sorted()

  codes = plain + with_sides(sided)
  expect_just(codes, all + with_sides(all + codes), "A | BR | > | B.boca.? & -")
}
