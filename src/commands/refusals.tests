// The message and the exit code for a catalog with mistakes, or a command that's wrongly given.
import server/scenarios { CommandResult, read_file, run_command, write_file }
import ../main { three_pumps, with_tool }
import ../serials

test "each kind of mistake has its message and exit code" with scenarios {
  with_tool(() => {
    expect run_command("show bad") == CommandResult {
      exit_code: 1,
      stderr: "trails: line 1: expected the form 'stock NUMBER COUNT'\n"
        + "trails: line 3: expected the form 'kit NUMBER = PART + 2 x PART'\n",
    }

    expect run_command("show small A Q")
      == CommandResult { exit_code: 2, stderr: "trails: the catalog has no part 'Q'\n" }
    expect run_command("show x")
      == CommandResult { exit_code: 2, stderr: "trails: \"x\": no such file or folder\n" }
    expect run_command("show small --serial=-1").exit_code == 2
  })
}

test "a count that runs into its part is refused, and isn't ordered" with scenarios {
  message = "'4xSCREW' runs a count into its part (write COUNT x PART, as in '4 x SCREW')"
  with_tool(() => {
    write_file("catalog", "replace PUMP -> P2 + 4xSCREW\nstock P2 1\nstock SCREW 50\n")
    expect run_command(each("job catalog PUMP --serial 100", "show catalog"))
      == CommandResult { exit_code: 1, stderr: "trails: line 1: {message}\n" }
  })
}

test "a count that runs into its part is only refused in a list of parts" with scenarios {
  message = "'4xSCREW' runs a count into its part (write COUNT x PART, as in '4 x SCREW')"
  with_tool(() => {
    write_file("catalog", "replace 4xSCREW -> BOLT\nkit K=P2+4xSCREW # four\nstock SCREW 50\n")
    expect run_command("show catalog")
      == CommandResult { exit_code: 1, stderr: "trails: line 2: {message}\n" }
  })
}

test "a value that's neither a serial nor one range is quoted, and nothing is printed or saved"
    with scenarios {
  most = serials.last_serial
  var refusals: List<(Text, Text)> = [
    ("49999..40000", "the range 49999..40000 ends before it begins"),
    ("", "expected the form '100..199'"),
  ]
  bad_numbers: List<(Text, Text)> = [
    ("4????", "4????"),
    ("1..5..9", "5..9"),
    ("1...5", ".5"),
    ("....", ".."),
    ("1-5", "1-5"),
    ("1,5", "1,5"),
    ("-1", "-1"),
    ("-1..5", "-1"),
    ("1..+5", "+5"),
    ("{most}0", "{most}0"),
    ("1..{most}0", "{most}0"),
  ]
  for (value, number) in bad_numbers {
    refusals.push((value, "'{number}' isn't a whole number from 0 to {most}"))
  }

  commands: [Str] = [
    "show pumps",
    "draw pumps PUMP",
    "save pumps --out cards",
    "job pumps PUMP --out job.svg",
  ]
  with_tool(() => {
    write_file("pumps", three_pumps)
    for (value, reason) in refusals {
      stderr = "trails: --serial '{value}' isn't a serial or one range: {reason}\n"
      for command in commands {
        expect run_command("{command} --serial={value}") == CommandResult { exit_code: 2, stderr }
      }
    }

    expect read_file("cards/PUMP.svg") is none and read_file("job.svg") is none
  })
}

test "a job that's wrongly given is refused, and says why" with scenarios {
  most = Int.max_value()
  var refusals: List<(Text, Text)> = [
    ("A", "a job needs --serial NUMBER"),
    ("-s 1", "a job needs at least one part"),
    ("A q -s 1", "the catalog has no part 'q'"),
    ("q:2 -s 1", "'q:2': the catalog has no part 'q'"),
    ("A:{most} a -s 1", "'a': that makes too many of A to count"),
    ("C:{most} -s 1", "with this job's order, the total stock is too large to count"),
  ]
  counts: List<Text> = ["0", "", "-1", "+1", "1.5", "x", "1:2", "{most}0"]
  for count in counts {
    refusals.push(("B a:{count} -s 1", "'a:{count}': a count is a whole number from 1 to {most}"))
  }

  with_tool(() => {
    for (arguments, message) in refusals {
      expect run_command("job small {arguments}")
        == CommandResult { exit_code: 2, stderr: "trails: {message}\n" }
    }

    expect run_command("job bad A -s 1") == run_command("show bad")
  })
}

test "a job is refused whole if its order is too large at one of its serials" with scenarios {
  with_tool(() => {
    write_file("catalog", "replace RACK -> PIN for ..8\nreplace RACK -> 2 x PIN for 9..\n")
    expect run_command("job catalog RACK:4611686018427387904 --serial 0..9") == CommandResult {
      exit_code: 2,
      stderr: "trails: with this job's order, the total stock is too large to count\n",
    }
  })
}
