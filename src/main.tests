// These tests run the real main on a simulated machine.
import server/scenarios { CommandResult, run_command, start_command, write_file }

const samples: [u8] = embed "../samples/dictionary.txt"

// Runs a test's commands on a machine where the file `words` holds this dictionary.
fn with_dictionary(contents: [u8], scene: fn()) {
  scenarios.run(main, autostart: false, () => {
    write_file("words", contents)
    scene()
  })
}

test "expand shows both hands in each step" with scenarios {
  text = "BICICLETA | BR | > | ~ S.neutro>.frente\nMÃE | RJ | < | D.nariz.toque\n"
  stdout = """
    BICICLETA (BR, line 1), right-handed
    step  right hand        left hand
    1     S.neutro>.frente  S.neutro<.parado
    2     S.neutro>.parado  S.neutro<.frente

    MÃE (RJ, line 2), left-handed
    step  right hand  left hand
    1     -           D.nariz.toque

    """
  with_dictionary(text, () => {
    expect run_command("expand words") == CommandResult { stdout }
  })
}

test "swapping the samples twice restores them" with scenarios {
  with_dictionary(samples, () => {
    once = run_command("swap words").stdout
    expect once.contains("FAMÍLIA   | BR | < | = F.neutro<.arco>\n")
    write_file("swapped", once)
    expect run_command("swap swapped").stdout.bytes == samples
  })
}

test "a dictionary with mistakes gets a message for each, and no output" with scenarios {
  text = "A | BR | > | B.boca.abre\nB | XX | > | B.boca.abre\nC | BR | > | B.ombro.abre\n"
  stderr = """
    signs: line 2: expected BR or a state's two capital letters, but found "XX"
    signs: line 3: expected < or > after the code, but found "ombro"

    """
  with_dictionary(text, () => {
    command = each("expand", "swap")
    expect run_command("{command} words") == CommandResult { exit_code: 1, stderr }
  })
}

test "a file that can't be read exits with 2" with scenarios {
  with_dictionary([0xe3], () => {
    expect run_command("expand x")
      == CommandResult { exit_code: 2, stderr: "signs: \"x\": no such file or folder\n" }
    expect run_command("expand words").exit_code == 2
  })
}

test "a reader that goes away ends the tool with 141" with scenarios {
  with_dictionary(samples, () => {
    process = start_command("expand words")
    process.close_output()
    expect process.wait_for_exit(1m) == 141
  })
}
