// `--in-place` against crashes, other commands and editors.
import sim
import server/scenarios {
  check_all_or_nothing, check_concurrent, read_file, run_command, write_file,
}
import ../main { with_dictionary }
import ./dictionaries { short }

test "whatever fails in write --in-place, the file is the old one or the new one" with scenarios {
  with_dictionary(short, () => check_all_or_nothing("write words --in-place", reads: [
    "swap words",
  ]))
}

test "whatever fails in swap --in-place, the file is the old one or the new one" with scenarios {
  with_dictionary(short, () => check_all_or_nothing("swap words --in-place", reads: ["swap words"]))
}

test "two commands at once act as if one ran after the other" with scenarios {
  first = each("write words --in-place", "swap words --in-place")
  other = each(
    "write words --in-place",
    "write words --in-place --shorthand",
    "swap words",
    "swap words --in-place",
  )
  with_dictionary("A|BR|>|=B.peito.toque", () => {
    check_concurrent(first, other, reads: ["swap words"], busy: ["changed"])
  })
}

test "a write or a swap gives way to an editor that saves before its last look at the file"
    with scenarios {
  command = each("write", "swap")
  saved = "# saved by an editor\n"
  with_dictionary(short, () => {
    var outcomes = List<(Int, Bool)>()
    for operation in 1..=40 {
      write_file("words", short)
      (write, save) = sim.pause_at_file_operation(
        operation,
        1m,
        () => run_command("{command} words --in-place"),
        _ => write_file("words", saved),
      )

      if save is not none {
        outcomes.push((Int(write.exit_code), read_file("words") == saved))
      }
    }

    // The editor saves before the read, before the last look, between that and the rename, or
    // after. An editor takes no lock, so nothing can rule out the third.
    outcomes.dedup()
    expect outcomes == [(0, true), (2, true), (0, false), (0, true)]
  })
}
