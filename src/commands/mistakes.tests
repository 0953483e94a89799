// The messages for a dictionary that has mistakes.
import server/scenarios { CommandResult, read_file, run_command }
import ../generated
import ../main { every_command, with_dictionary }

test "a dictionary with mistakes gets a message for each, and no output" with scenarios {
  text = "A | BR | > | B.boca.abre\nB | XX | > | B.boca.abre\nC | BR | > | B.ombro.abre\n"
  stderr = """
    signs: line 2: expected BR or a state's two capital letters, but found "XX"
    signs: line 3: expected < or > after the code, but found "ombro"

    """
  with_dictionary(text, () => {
    expect run_command("{each(every_command)} words") == CommandResult { exit_code: 1, stderr }
    expect read_file("words") == text
  })
}

test "a gap before a mark is a mistake" with scenarios {
  text = "ESQUERDA | BR | >! | L.neutro.reto<\nDIREITA | BR | > ! | L.neutro.reto>\n"
  stderr = "signs: line 2: expected < or > for the dominant hand, "
    + "or <! or >! for a fixed direction, but found \"> !\"\n"
  with_dictionary(text, () => {
    expect run_command("expand words") == CommandResult { exit_code: 1, stderr }
  })
}

test "a message shows a pasted or joined-in character that can't be seen" with scenarios {
  text = "A | BR\u{200b} | > | B.boca.abre\n\u{feff}# a second notebook\nA|BR|>|B.boca.trás\u{a0}"
  stderr = """
    signs: line 1: expected BR or a state's two capital letters, but found "BR[U+200B]"
    signs: line 2: expected WORD | REGION | HAND | STEPS, but found "[U+FEFF]"
    signs: line 3: expected a movement, but found "trás[U+00A0]"

    """
  with_dictionary(text, () => {
    expect run_command("expand words") == CommandResult { exit_code: 1, stderr }
  })
}

test "wherever a character that can't be seen spoils a line, the message names it" with scenarios {
  line = each("?", "A|B?R|>|B.boca.abre", "A|BR|>?|B.boca.abre", "A|BR|>|B.boca.abre *?2", "<?|||")
  unseen = generated.characters(["Default_Ignorable_Code_Point", "White_Space", "Cc"])
    .filter(c => c is not ' ' | '\t' | '\r' | '\n')
  with_dictionary(unseen.map(c => line.replace("?", "{c}")).join("\n"), () => {
    messages = run_command("expand words").stderr
    expect messages.lines().size == unseen.size
    for at, message in messages.lines() {
      expect message.is_ascii()
      expect message.lower_ascii().contains("[u+{Int(unseen[at]).hex(4)}]")
    }
  })
}

test "check names a character that can't be seen in a region" with scenarios {
  text = "CASA | BR | > | = B.neutro.toque\nMESA | BR\u{200b} | > | = B.peito.toque\n"
  stderr = "signs: line 2: expected BR or a state's two capital letters, but found \"BR[U+200B]\"\n"
  with_dictionary(text, () => {
    expect run_command("check words") == CommandResult { exit_code: 1, stderr }
  })
}
