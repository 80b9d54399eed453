// These tests run the real main on a simulated machine.
import random
import server/scenarios { CommandResult, read_file, run_command, start_command, write_file }
import ./model { World }
import ./reader
import ./samples

const washer: [u8] = embed "../examples/washer.txt"

const small = """
  part A Pump
  part C Seal
  replace A -> K for 100..
  replace A -> B for ..199
  pair B <-> B2
  kit K = 2 x C + D
  replace D -> C for ..299
  replace D -> A + E for 300..
  only E for 1
  stock B2 1
  stock C 2
  """

fn with_tool(scene: fn()) {
  files: [(Str, [u8])] = [("washer", washer), ("small", small), ("bad", "stock A\n\nkit K")]
  scenarios.run(main, autostart: false, files: files, scene)
}

test "show prints each band with its picks and its trail" with scenarios {
  expected = """
    A  Pump

    Serials up to 99
      Pick 1 x B2
      * A: need 1
        * replaced by B = B2: need 1, 1 in stock

    Serials 100 to 199
      Pick 1 x B2
      * A: need 1
        * replaced by B = B2: need 1, 1 in stock
        - or replaced by K: need 1
          - contains all of (not enough stock for all of these together)
            - 2 x C: need 2, 2 in stock
            - D: need 1
              - replaced by C: need 1, 2 in stock

    Serials 200 to 299
      No route to stock
      - A: need 1
        - replaced by K: need 1
          - contains all of (not enough stock for all of these together)
            - 2 x C: need 2, 2 in stock
            - D: need 1
              - replaced by C: need 1, 2 in stock

    Serials from 300
      No route to stock
      - A: need 1
        - replaced by K: need 1
          - contains all of
            - 2 x C: need 2, 2 in stock
            - D: need 1
              - replaced by all of
                - A: need 1, loops back
                - E: doesn't fit these serials

    """
  with_tool(() => {
    expect run_command("show small a") == CommandResult { stdout: expected }
  })
}

test "--serial leaves out the other serials" with scenarios {
  expected = """
    3363394  Drain pump, two-port

    Serial 50000
      Pick 2 x CLAMP-S  Spring clamp
      Pick 3 x FOOT-R  Rubber isolator
      Pick 1 x HOSE-19  Adapter hose, 19 mm
      Pick 1 x HOSE-22  Adapter hose, 22 mm
      Pick 12 x SCREW-8  Screw, #8 x 12 mm
      Pick 1 x W1053630  Drain pump, direct drive
      * 3363394: need 1
        * replaced by KIT-280: need 1
          * contains all of
            * W1053630: need 1, 3 in stock
            * 2 x HOSE-22: need 2, only 1 in stock
              * replaced by all of
                * HOSE-19: need 1, 9 in stock
                * 2 x CLAMP-S: need 2, 40 in stock
            * 3 x KIT-MT4: need 3
              * contains all of
                * FOOT-R: need 3, 14 in stock
                * 4 x SCREW-8: need 12, 250 in stock

    """
  with_tool(() => {
    expect run_command("show washer 3363394 --serial 50000") == CommandResult { stdout: expected }
  })
}

test "with no part named, show covers every old part" with scenarios {
  with_tool(() => {
    cards = run_command("show small").stdout.split_text("\n\n\n")
    expect cards.map(text => Text(text.cut('\n').0)) == ["A  Pump", "B", "D"]
  })
}

test "draw prints a card" with scenarios {
  with_tool(() => {
    svg = run_command("draw washer 661600").stdout
    expect svg.starts_with("<svg xmlns=") and svg.ends_with("</svg>\n")
    expect svg.contains(">Serials up to 29999 and from 60000<")
      and svg.contains(">Pick 4 × SCREW-8<")
    expect not run_command("draw washer 661600 -s 30000").stdout.contains("Serials")
  })
}

test "save writes the card of each old part, and of no other" with scenarios {
  with_tool(() => {
    expect run_command("save washer --out out/cards") == CommandResult { stdout: "saved 5 cards\n" }
    for part in ["3363394", "661600", "8054968", "HOSE-22", "W1013091"] {
      expect read_file("out/cards/{part}.svg") == run_command("draw washer {part}").stdout
    }
  })
}

test "a slash in a part number stays inside the file's name" with scenarios {
  with_tool(() => {
    write_file("slashes", "replace A/../B -> C")
    expect run_command("save slashes --out out") == CommandResult { stdout: "saved 1 card\n" }
    expect read_file("out/A+..+B.svg") is not none
  })
}

test "a card never overwrites the catalog" with scenarios {
  with_tool(() => {
    write_file("A.svg", "replace A -> B")
    expect run_command("save A.svg --out .") == CommandResult {
      exit_code: 2,
      stderr: "trails: the card for A would overwrite the catalog\n",
    }

    expect read_file("A.svg") == "replace A -> B"

    // B isn't old, but the catalog has its card's name.
    write_file("in/B.svg", "replace A -> B")
    expect run_command("save in/B.svg --out in") == CommandResult {
      exit_code: 2,
      stderr: "trails: the card for B would overwrite the catalog\n",
    }

    expect read_file("in/B.svg") == "replace A -> B"
  })
}

test "each kind of mistake has its message and exit code" with scenarios {
  with_tool(() => {
    expect run_command("show bad") == CommandResult {
      exit_code: 1,
      stderr: "trails: line 1: expected the form 'stock NUMBER COUNT'\n"
        + "trails: line 3: expected the form 'kit NUMBER = PART + 2 x PART'\n",
    }

    expect run_command("show small A Q")
      == CommandResult { exit_code: 2, stderr: "trails: the catalog has no part 'Q'\n" }
    expect run_command("show x")
      == CommandResult { exit_code: 2, stderr: "trails: \"x\": no such file or folder\n" }
    expect run_command("show small --serial=-1").exit_code == 2
  })
}

test "a reader that goes away ends the tool with 141" with scenarios {
  with_tool(() => {
    process = start_command("show washer")
    process.close_output()
    expect process.wait_for_exit(1m) == 141
  })
}

test "every command gives the cards of the old parts, for the serials that were asked for" (
  seed: u32,
) with scenarios {
  var rng = random.new(seed)
  world = World.random(edit rng)
  serial = rng.below(model.serial_count)
  last = serial + rng.below(model.serial_count)
  (option, wanted) = match rng.below(6) {
    0 => ("", serials.every_serial)
    1 => (" --serial {serial}..{last}", Range { first: serial, last })
    2 => (" --serial ..{serial}", Range { first: 0, last: serial })
    3 => (" --serial {serial}..", Range { first: serial, last: serials.last_serial })
    else => (" --serial {serial}", Range { first: serial, last: serial })
  }

  parsed = parser.parse(world.written())
  with_tool(() => {
    write_file("world", world.written())
    expect run_command("save world --out out{option}").exit_code == 0

    var texts = List<Text>()
    for number in 0..model.part_count {
      saved = read_file("out/P{number}.svg")
      expect (saved is not none) == world.is_old(number)
      if saved is none { continue }

      expected = Card(parsed, "P{number}", wanted)
      expect saved == picture.of_card(parsed, expected)
      expect saved == run_command("draw world P{number}{option}").stdout
      texts.push(outline.of_card(parsed, expected))
    }

    expect run_command("show world{option}") == CommandResult { stdout: texts.join("\n\n") }
  })
}

test "save redraws the card of a part that's no longer old" with scenarios {
  with_tool(() => {
    write_file("pumps", "pair A <-> B\nstock B 1\nreplace GONE -> B")
    expect run_command("save pumps --out cards") == CommandResult { stdout: "saved 2 cards\n" }
    gone = read_file("cards/GONE.svg")

    write_file("pumps", "pair A <-> B\nstock A 1\nstock C 1")
    expect run_command("save pumps --out cards") == CommandResult { stdout: "saved 2 cards\n" }
    expect read_file("cards/A.svg") == run_command("draw pumps A").stdout
    expect read_file("cards/GONE.svg") == gone and read_file("cards/C.svg") is none
  })
}

test "after a save, no card in the folder is out of date with the catalog" (seed: u32)
    with scenarios {
  var rng = random.new(seed)
  with_tool(() => {
    for _ in 0..3 {
      world = World.random(edit rng)
      option = if rng.below(2) == 0 { "" } else { " --serial {rng.below(model.serial_count)}" }
      write_file("world", world.written().lower_ascii().replace("p3", "p/3"))
      parts = List.filled_by(model.part_count, number => "P{number}".replace("P3", "P/3"))
      files = parts.map(part => "out/{part.replace("/", "+")}.svg")
      earlier = files.map(file => read_file(file))
      saved = run_command("save world --out out{option}")

      var count = 0
      for number, part in parts {
        drawn = run_command("draw world {part}{option}")
        is_due = drawn.exit_code == 0 and (world.is_old(number) or earlier[number] is not none)
        expect read_file(files[number]) == if is_due { some(drawn.stdout) } else { earlier[number] }
        if is_due { count += 1 }
      }

      expect saved == CommandResult { stdout: "saved {count.with_noun("card", "cards")}\n" }
    }
  })
}

fn expect_shown(text: Str, parts: Str, expected: Str) {
  with_tool(() => {
    write_file("catalog", text)
    expect run_command("show catalog {parts}") == CommandResult { stdout: expected }
  })
}

test "a carriage return alone ends a line" with scenarios {
  text = "part PUMP Drain pump\r\nreplace PUMP -> P2\nstock P2 1\n"
    + "# late machines\ronly P2 for 5000..\r"
  expected = """
    PUMP  Drain pump

    Serial 100
      No route to stock
      - PUMP: need 1
        - replaced by P2: doesn't fit these serials

    """
  expect_shown(text, "PUMP --serial 100", expected)

  with_tool(() => {
    write_file("catalog", "# pumps\r\nreplace PUMP -> P2\r\rpart P2 New pump\rstock P2 many\r")
    expect run_command("show catalog") == CommandResult {
      exit_code: 1,
      stderr: "trails: line 5: 'many' isn't a whole number from 0 to {Int.max_value()}\n",
    }

    write_file("catalog", washer.replace("\n", "\r"))
    expect run_command("save catalog -o cards") == CommandResult { stdout: "saved 5 cards\n" }
  })
}

const three_pumps = """
  replace PUMP -> P2 for ..19999
  replace PUMP -> P3 for 20000..49999
  replace PUMP -> P4 for 50000..
  stock P2 1
  stock P3 4
  """

test "a range cuts each heading down, and leaves off the bands outside it" with scenarios {
  expected = """
    PUMP

    Serials 40000 to 49999
      Pick 1 x P3
      * PUMP: need 1
        * replaced by P3: need 1, 4 in stock

    Serial 50000
      No route to stock
      - PUMP: need 1
        - replaced by P4: need 1, none in stock

    """
  expect_shown(three_pumps, "PUMP --serial 40000..50000", expected)
}

test "a range cuts down a band whose serials are apart" with scenarios {
  text = """
    part TIMER Timer, mechanical
    replace TIMER -> BOARD-A
    replace TIMER -> BOARD-B + 2 x SCREW
    only BOARD-A for 30000..59999
    stock BOARD-A 2
    stock BOARD-B 1
    stock SCREW 9
    """
  expected = """
    TIMER  Timer, mechanical

    Serials up to 29999 and 60000 to 69999
      Pick 1 x BOARD-B
      Pick 2 x SCREW
      * TIMER: need 1
        * replaced by all of
          * BOARD-B: need 1, 1 in stock
          * 2 x SCREW: need 2, 9 in stock
        - or replaced by BOARD-A: doesn't fit these serials

    Serials 30000 to 59999
      Pick 1 x BOARD-A
      * TIMER: need 1
        * replaced by BOARD-A: need 1, 2 in stock
        o or replaced by all of
          o BOARD-B: need 1, 1 in stock
          o 2 x SCREW: need 2, 9 in stock

    """
  expect_shown(text, "--serial ..69999", expected)
}

test "the same serials give the same card, however they're written" with scenarios {
  most = serials.last_serial
  alike: List<(Text, Text)> = [
    ("-s ..", ""),
    ("-s 0..{most}", ""),
    ("-s 500..500", "-s 500"),
    ("-s +0500", "-s 500"),
    ("-s -0", "-s 0"),
    ("-s ..0", "-s 0"),
    ("-s {most}..", "-s {most}"),
  ]
  with_tool(() => {
    for (one, other) in alike {
      expect run_command("show small {one}")
        == CommandResult { stdout: run_command("show small {other}").stdout }
    }
  })
}

test "a value that's neither a serial nor one range is quoted, and nothing is printed or saved"
    with scenarios {
  most = serials.last_serial
  var refusals: List<(Text, Text)> = [
    ("49999..40000", "the range 49999..40000 ends before it begins"),
    ("", "expected the form '100..199'"),
  ]
  bad_numbers: List<(Text, Text)> = [
    ("4????", "4????"),
    ("1..5..9", "5..9"),
    ("1...5", ".5"),
    ("....", ".."),
    ("1-5", "1-5"),
    ("1,5", "1,5"),
    ("-1", "-1"),
    ("-1..5", "-1"),
    ("1..+5", "+5"),
    ("{most}0", "{most}0"),
    ("1..{most}0", "{most}0"),
  ]
  for (value, number) in bad_numbers {
    refusals.push((value, "'{number}' isn't a whole number from 0 to {most}"))
  }

  commands: [Str] = [
    "show pumps",
    "draw pumps PUMP",
    "save pumps --out cards",
    "job pumps PUMP --out job.svg",
  ]
  with_tool(() => {
    write_file("pumps", three_pumps)
    for (value, reason) in refusals {
      stderr = "trails: --serial '{value}' isn't a serial or one range: {reason}\n"
      for command in commands {
        expect run_command("{command} --serial={value}") == CommandResult { exit_code: 2, stderr }
      }
    }

    expect read_file("cards/PUMP.svg") is none and read_file("job.svg") is none
  })
}

test "a shortfall is shared when no one replacement has enough" with scenarios {
  text = """
    replace DRUM -> 4 x R
    replace R -> R1
    replace R -> R2
    stock R1 2
    stock R2 2
    replace DOOR -> LEFT + RIGHT
    replace LEFT -> H
    replace RIGHT -> H
    replace H -> H1
    replace H -> H2
    stock H1 1
    stock H2 1
    """
  expected = """
    DRUM

    All serials
      Pick 2 x R1
      Pick 2 x R2
      * DRUM: need 1
        * replaced by 4 x R: need 4
          * replaced by R1: need 2, 2 in stock
          * and replaced by R2: need 2, 2 in stock


    DOOR

    All serials
      Pick 1 x H1
      Pick 1 x H2
      * DOOR: need 1
        * replaced by all of
          * LEFT: need 1
            * replaced by H: need 1 (2 in all)
              * replaced by H1: need 1, 1 in stock
              * and replaced by H2: need 1, 1 in stock
          * RIGHT: need 1
            * replaced by H: need 1 (2 in all), see above

    """
  expect_shown(text, "DRUM DOOR", expected)
}

test "each line covers as many as it can, in the catalog's order" with scenarios {
  text = """
    #rollers, as counted
    part CLIP Clip, #8
    replace DRUM -> 5 x R
    replace R -> R1
    replace R -> R2 + 2 x CLIP  # two #8 clips for each
    replace R -> R3
    stock R 1
    stock R1 3
    stock R2 2
    stock R3 1
    stock CLIP 8
    """
  expected = """
    DRUM

    All serials
      Pick 2 x CLIP  Clip, #8
      Pick 1 x R
      Pick 3 x R1
      Pick 1 x R2
      * DRUM: need 1
        * replaced by 5 x R: need 5, only 1 in stock
          * replaced by R1: need 3, 3 in stock
          * and replaced by all of
            * R2: need 1, 2 in stock
            * 2 x CLIP: need 2, 8 in stock
          - or replaced by R3: need 4, only 1 in stock

    """
  expect_shown(text, "DRUM", expected)
}

test "a share leaves what the rest of the route needs" with scenarios {
  text = """
    replace DRUM -> 4 x R + 2 x R1
    replace R -> R1
    replace R -> R2
    stock R1 4
    stock R2 3
    """
  expected = """
    DRUM

    All serials
      Pick 4 x R1
      Pick 2 x R2
      * DRUM: need 1
        * replaced by all of
          * 4 x R: need 4
            * replaced by R1: need 2 (4 in all), 4 in stock
            * and replaced by R2: need 2, 3 in stock
          * 2 x R1: need 2 (4 in all), 4 in stock

    """
  expect_shown(text, "DRUM", expected)
}

test "only the serials with no other route share a shortfall" with scenarios {
  text = """
    only P2 for 100..
    replace RACK -> 3000000 x PIN
    replace PIN -> P1
    replace PIN -> P2 for 100..
    replace PIN -> P3 for 200..
    stock P1 2000000
    stock P2 2000000
    stock P3 3000000
    """
  expected = """
    RACK

    Serials up to 99
      No route to stock
      - RACK: need 1
        - replaced by 3000000 x PIN: need 3000000
          - replaced by P1: need 3000000, only 2000000 in stock

    Serials 100 to 199
      Pick 2000000 x P1
      Pick 1000000 x P2
      * RACK: need 1
        * replaced by 3000000 x PIN: need 3000000
          * replaced by P1: need 2000000, 2000000 in stock
          * and replaced by P2: need 1000000, 2000000 in stock

    Serials from 200
      Pick 3000000 x P3
      * RACK: need 1
        * replaced by 3000000 x PIN: need 3000000
          * replaced by P3: need 3000000, 3000000 in stock
          - or replaced by P1: need 3000000, only 2000000 in stock
          - or replaced by P2: need 3000000, only 2000000 in stock

    """
  expect_shown(text, "RACK", expected)
}

test "a branch that sharing can fill is also possible, and shows its shares" with scenarios {
  text = """
    replace DRUM -> 4 x R
    replace DRUM -> NEW
    replace R -> R1
    replace R -> R2
    stock R1 3
    stock R2 2
    stock NEW 1
    """
  expected = """
    DRUM

    All serials
      Pick 1 x NEW
      * DRUM: need 1
        * replaced by NEW: need 1, 1 in stock
        o or replaced by 4 x R: need 4
          o replaced by R1: need 3, 3 in stock
          o and replaced by R2: need 1, 2 in stock

    """
  expect_shown(text, "DRUM", expected)
}

test "replacements that come full circle are equivalents, even inside nested kits" with scenarios {
  text = """
    \u{feff}# pumps
    replace OLDER -> pump
    replace pump -> 2 × kit-a
    kit KIT-A = 3 x KIT-B + SEAL
    kit KIT-B = 5 x SCREW + SEAL
    replace SEAL -> S2
    replace S2 -> S3
    replace S3 -> SEAL
    stock OLDER 9
    stock SCREW 30
    stock SEAL 1
    stock S2 4
    stock S3 9
    """
  expected = """
    PUMP

    All serials
      Pick 4 x S2
      Pick 3 x S3
      Pick 30 x SCREW
      Pick 1 x SEAL
      * PUMP: need 1
        * replaced by 2 x KIT-A: need 2
          * contains all of
            * 3 x KIT-B: need 6
              * contains all of
                * 5 x SCREW: need 30, 30 in stock
                * SEAL = S2 = S3: need 6 (8 in all), 14 in stock
            * SEAL = S2 = S3: need 2 (8 in all), 14 in stock

    """
  expect_shown(text, "pump", expected)
}

test "a branch that loops back, or needs more of a part above, is a dead end" with scenarios {
  text = """
    replace DOOR -> HINGE
    replace DOOR -> 5 x HINGE + PIN
    replace HINGE -> H2
    replace HINGE -> DOOR + PIN
    stock H2 2
    stock PIN 1
    """
  expected = """
    DOOR

    All serials
      Pick 1 x H2
      * DOOR: need 1
        * replaced by HINGE: need 1
          * replaced by H2: need 1, 2 in stock
          - or replaced by all of
            - DOOR: need 1, loops back
            - PIN: need 1, 1 in stock
        - or replaced by all of
          - 5 x HINGE: need 5, can't be supplied, see above
          - PIN: need 1, 1 in stock

    """
  expect_shown(text, "DOOR", expected)
}

test "a pair only holds where both parts fit, and a dead end's need may be huge" with scenarios {
  text = """
    replace RACK -> 4294967296 x TRAY
    kit TRAY = 4294967296 x PIN
    stock PIN 7
    pair BELT <-> BELT2 for ..99
    only BELT2 for 50..
    stock BELT2 1
    """
  expected = """
    BELT

    Serials up to 49
      No route to stock
      - BELT: need 1
        - swaps with BELT2: doesn't fit these serials

    Serials 50 to 99
      Pick 1 x BELT2
      * BELT = BELT2: need 1, 1 in stock

    Serials from 100
      No route to stock
      - BELT: need 1, none in stock


    RACK

    All serials
      No route to stock
      - RACK: need 1
        - replaced by 4294967296 x TRAY: need 4294967296
          - contains 4294967296 x PIN: need 18446744073709551616, only 7 in stock

    """
  expect_shown(text, "", expected)
}

const pump_card: [u8] = embed "../test/expected/pump.svg"

test "a card with a route and a dead end is drawn exactly" with scenarios {
  text = """
    part PUMP Pump <old> & hose
    replace PUMP -> P2
    replace PUMP -> P3 + 2 x CLIP
    stock P3 1
    stock CLIP 5
    """
  with_tool(() => {
    write_file("catalog", text)
    expect run_command("draw catalog PUMP") == CommandResult { stdout: pump_card.utf8_lossy() }
  })
}

fn expect_job(text: Str, arguments: Str, expected: Str) {
  with_tool(() => {
    write_file("catalog", text)
    expect run_command("job catalog {arguments}") == CommandResult { stdout: expected }
  })
}

test "a job's parts share one stock" with scenarios {
  text = """
    part SEAL-2 Lip seal
    replace PUMP -> P2 + SEAL-2
    replace PUMP -> P3
    replace MOTOR -> M2 + SEAL-2
    stock P2 1
    stock P3 1
    stock M2 1
    stock SEAL-2 1
    """
  expected = """
    Job for serial 100
      Pick 1 x M2
      Pick 1 x P3
      Pick 1 x SEAL-2  Lip seal
      * PUMP: need 1
        * replaced by P3: need 1, 1 in stock
      * MOTOR: need 1
        * replaced by all of
          * M2: need 1, 1 in stock
          * SEAL-2: need 1, 1 in stock

    """
  expect_job(text, "PUMP MOTOR --serial 100", expected)
}

test "a part that's named again adds to its first mention" with scenarios {
  text = """
    replace ROLLER -> R1
    replace ROLLER -> R2
    replace DRUM -> KIT-D
    kit KIT-D = D2 + 2 x ROLLER
    stock ROLLER 1
    stock R1 2
    stock R2 3
    stock D2 1
    """
  expected = """
    Job for serial 7
      Pick 1 x D2
      Pick 2 x R1
      Pick 2 x R2
      Pick 1 x ROLLER
      * 3 x ROLLER: need 3 (5 in all), only 1 in stock
        * replaced by R1: need 2, 2 in stock
        * and replaced by R2: need 2, 3 in stock
      * DRUM: need 1
        * replaced by KIT-D: need 1
          * contains all of
            * D2: need 1, 1 in stock
            * 2 x ROLLER: need 2 (5 in all), only 1 in stock, see above

    """
  expect_job(text, "roller:2 DRUM ROLLER --serial 7", expected)
}

test "a job orders the fewest pieces, even by a later line" with scenarios {
  text = """
    part HARN Three-pin harness
    replace PUMP -> P2 + 2 x HOSE
    replace PUMP -> KIT-P
    kit KIT-P = P3 + HARN + 2 x FEET
    kit FEET = FOOT + 4 x SCREW
    replace TIMER -> T2 + 2 x SCREW
    stock P3 1
    stock FOOT 2
    stock SCREW 9
    stock T2 4
    """
  expected = """
    Job for serial 50000
      Pick 2 x FOOT
      Pick 1 x P3
      Pick 9 x SCREW
      Pick 1 x T2
      Order 1 x HARN  Three-pin harness
      Order 1 x SCREW
      * PUMP: need 1
        * replaced by KIT-P: need 1
          * contains all of
            * P3: need 1, 1 in stock
            * HARN: need 1, 0 in stock + 1 to order
            * 2 x FEET: need 2
              * contains all of
                * FOOT: need 2, 2 in stock
                * 4 x SCREW: need 8 (10 in all), 9 in stock + 1 to order
      * TIMER: need 1
        * replaced by all of
          * T2: need 1, 4 in stock
          * 2 x SCREW: need 2 (10 in all), 9 in stock + 1 to order

    """
  expect_job(text, "PUMP TIMER --serial 50000 --out job.svg", expected)
}

test "a job orders the first named of the parts that fit and aren't replaced" with scenarios {
  text = """
    replace VALVE -> V1
    replace V1 -> V9 for 5000..
    replace VALVE -> V2
    only V2 for ..99
    replace VALVE -> ZED
    replace VALVE -> ACE
    pair ZED <-> BEE
    stock BEE 1
    stock V2 5
    """
  expected = """
    Job for serial 100
      Pick 1 x BEE
      Order 2 x ZED
      * 3 x VALVE: need 3
        * replaced by ZED = BEE: need 3, 1 in stock + 2 to order

    """
  expect_job(text, "VALVE:3 --serial 100", expected)
}

test "a part that no order can supply is left out whole" with scenarios {
  text = """
    part LID Lid with hinge
    replace DOOR -> HINGE + GLASS
    replace LID -> 2 x HINGE + KNOB
    replace FLAP -> HINGE + KNOB
    replace HINGE -> H2 for 5000..
    only BELT for 5000..
    stock HINGE 2
    stock KNOB 1
    stock BELT 3
    """
  expected = """
    Job for serial 100
      Pick 2 x HINGE
      Pick 1 x KNOB
      Order 1 x GLASS
      Can't supply 1 x LID  Lid with hinge
      Can't supply 1 x BELT
      * DOOR: need 1
        * replaced by all of
          * HINGE: need 1 (2 in all), 2 in stock
          * GLASS: need 1, 0 in stock + 1 to order
      * FLAP: need 1
        * replaced by all of
          * HINGE: need 1 (2 in all), 2 in stock
          * KNOB: need 1, 1 in stock

    """
  expect_job(text, "DOOR LID BELT FLAP --serial 100", expected)
}

test "a job shares millions of pieces if that makes its order smaller" with scenarios {
  text = """
    replace RACK -> 1000 x PIN
    replace PIN -> P1 + CLIP
    replace PIN -> 2 x P2
    stock P1 2000000
    stock CLIP 1500000
    stock P2 1000000
    """
  expected = """
    Job for serial 1
      Pick 1500000 x CLIP
      Pick 2000000 x P1
      Pick 1000000 x P2
      Order 1000000 x CLIP
      Order 500000 x P1
      * 3000 x RACK: need 3000
        * replaced by 1000 x PIN: need 3000000
          * replaced by all of
            * P1: need 2500000, 2000000 in stock + 500000 to order
            * CLIP: need 2500000, 1500000 in stock + 1000000 to order
          * and replaced by 2 x P2: need 1000000, 1000000 in stock

    """
  expect_job(text, "RACK:3000 --serial 1", expected)
}

const six_parts: [u8] = embed "../test/catalogs/six_parts.txt"
const two_parts: [u8] = embed "../test/catalogs/two_parts.txt"

test "six parts that compete for six kinds of hardware get the smallest order" with scenarios {
  expected = """
    Job for serial 1
      Pick 20 x BOLT
      Pick 45 x CLAMP
      Pick 11 x CLIP
      Pick 1 x N2C
      Pick 1 x N4B
      Pick 39 x NUT
      Pick 16 x SCREW
      Pick 12 x SEAL
      Order 9 x CLAMP
      Order 22 x CLIP0
      Order 1 x N0A
      Order 1 x N0C
      Order 1 x N2B
      Order 1 x N3B
      Order 2 x N4A
      Order 2 x N5A
      Order 1 x N6A
      Order 3 x NUT
      * 2 x P0: need 2
        * replaced by all of
          * N0A: need 1, 0 in stock + 1 to order
          * 8 x BOLT: need 8 (20 in all), 20 in stock
          * 8 x NUT: need 8 (42 in all), 39 in stock + 3 to order
        * and replaced by all of
          * N0C: need 1, 0 in stock + 1 to order
          * 12 x NUT: need 12 (42 in all), 39 in stock + 3 to order
      * 2 x P2: need 2
        * replaced by all of
          * N2B: need 1, 0 in stock + 1 to order
          * 16 x SCREW: need 16, 22 in stock
        * and replaced by all of
          * N2C: need 1, 6 in stock
          * 6 x SEAL: need 6 (12 in all), 21 in stock
          * 24 x CLAMP: need 24 (54 in all), 45 in stock + 9 to order
      * P3: need 1
        * replaced by all of
          * N3B: need 1, 0 in stock + 1 to order
          * 12 x NUT: need 12 (42 in all), 39 in stock + 3 to order
          * SEAL: need 1 (12 in all), 21 in stock
      * 3 x P4: need 3
        * replaced by all of
          * N4A: need 2, 0 in stock + 2 to order
          * 6 x BOLT: need 12 (20 in all), 20 in stock
          * CLIP: need 2 (22 in all), only 11 in stock
            * replaced by all of
              * 2 x CLIP0: need 22, 0 in stock + 22 to order
              * 2 x CLAMP: need 22 (54 in all), 45 in stock + 9 to order
        * and replaced by all of
          * N4B: need 1, 1 in stock
          * 10 x NUT: need 10 (42 in all), 39 in stock + 3 to order
          * SEAL: need 1 (12 in all), 21 in stock
      * 2 x P5: need 2
        * replaced by all of
          * N5A: need 2, 0 in stock + 2 to order
          * 2 x SEAL: need 4 (12 in all), 21 in stock
          * 10 x CLIP: need 20 (22 in all), only 11 in stock, see above
      * P6: need 1
        * replaced by all of
          * N6A: need 1, 0 in stock + 1 to order
          * 8 x CLAMP: need 8 (54 in all), 45 in stock + 9 to order

    """
  expect_job(six_parts.utf8_lossy(), "P0:2 P2:2 P3 P4:3 P5:2 P6 --serial 1", expected)
}

test "two parts in large counts get the smallest order" with scenarios {
  expected = """
    Job for serial 1
      Pick 42482 x P3
      Pick 44180 x P6
      Order 6686 x P3
      Order 19205596 x P8
      * 2934 x P0: need 2934
        * replaced by all of
          * 100 x P2: need 100
            * replaced by 250 x P3: need 25000 (49168 in all), 42482 in stock + 6686 to order
          * P8: need 1 (19205596 in all), 0 in stock + 19205596 to order
        * and replaced by all of
          * 4 x P6: need 10380 (44180 in all), 44204 in stock
          * P8: need 2595 (19205596 in all), 0 in stock + 19205596 to order
          * 100 x P5: need 259500
            * replaced by all of
              * P7: need 259500
                * replaced by 24 x P8: need 6228000 (19205596 in all), 0 in stock + 19205596 to order
              * 50 x P8: need 12975000 (19205596 in all), 0 in stock + 19205596 to order
        * and replaced by 100 x P6: need 33800 (44180 in all), 44204 in stock, see above
      * 1007 x P1: need 1007
        * replaced by 24 x P3: need 24168 (49168 in all), 42482 in stock + 6686 to order

    """
  expect_job(two_parts.utf8_lossy(), "P0:2934 P1:1007 --serial 1", expected)
}

test "a box can be picked from, ordered and replaced at once" with scenarios {
  text = "pair A <-> B\nreplace A -> C\nreplace C -> D for 9\nstock A 1\nstock C 2"
  expected = """
    Job for serial 1
      Pick 1 x A
      Pick 2 x C
      Order 2 x B
      * 5 x A = B: need 5, 1 in stock + 2 to order
        * replaced by C: need 2, 2 in stock

    """
  expect_job(text, "A:5 --serial 1", expected)
}

test "a job may have nothing that can be supplied" with scenarios {
  expect_job("stock A 5\nonly A for 9", "a:2 -s 1", "Job for serial 1\n  Can't supply 2 x A\n")
}

test "a part that's on no rule's line can be ordered" with scenarios {
  expected = "Job for serial 1\n  Order 1 x A  Belt\n  * A: need 1, 0 in stock + 1 to order\n"
  expect_job("part A Belt", "A -s 1", expected)
}

test "a count that runs into its part is refused, and isn't ordered" with scenarios {
  message = "'4xSCREW' runs a count into its part (write COUNT x PART, as in '4 x SCREW')"
  with_tool(() => {
    write_file("catalog", "replace PUMP -> P2 + 4xSCREW\nstock P2 1\nstock SCREW 50\n")
    expect run_command(each("job catalog PUMP --serial 100", "show catalog"))
      == CommandResult { exit_code: 1, stderr: "trails: line 1: {message}\n" }
  })
}

test "a real part number may look like a count and a part" with scenarios {
  text = """
    replace PUMP -> 8X32 + 2X32 + 4X100 + 32
    part 8X32 Machine screw
    stock 2X32 3
    stock 32 5
    """
  expected = """
    Job for serial 100
      Pick 1 x 2X32
      Pick 1 x 32
      Order 1 x 4X100
      Order 1 x 8X32  Machine screw
      * PUMP: need 1
        * replaced by all of
          * 8X32: need 1, 0 in stock + 1 to order
          * 2X32: need 1, 3 in stock
          * 4X100: need 1, 0 in stock + 1 to order
          * 32: need 1, 5 in stock

    """
  expect_job(text, "PUMP --serial 100", expected)
}

test "a job that's wrongly given is refused, and says why" with scenarios {
  most = Int.max_value()
  var refusals: List<(Text, Text)> = [
    ("A", "a job needs --serial NUMBER"),
    ("-s 1", "a job needs at least one part"),
    ("A q -s 1", "the catalog has no part 'q'"),
    ("q:2 -s 1", "'q:2': the catalog has no part 'q'"),
    ("A:{most} a -s 1", "'a': that makes too many of A to count"),
    ("C:{most} -s 1", "with this job's order, the total stock is too large to count"),
  ]
  counts: List<Text> = ["0", "", "-1", "+1", "1.5", "x", "1:2", "{most}0"]
  for count in counts {
    refusals.push(("B a:{count} -s 1", "'a:{count}': a count is a whole number from 1 to {most}"))
  }

  with_tool(() => {
    for (arguments, message) in refusals {
      expect run_command("job small {arguments}")
        == CommandResult { exit_code: 2, stderr: "trails: {message}\n" }
    }

    expect run_command("job bad A -s 1") == run_command("show bad")
  })
}

test "--out saves the job's picture, and prints the same" with scenarios {
  with_tool(() => {
    command = "job washer 3363394 HOSE-22:11 --serial 50000"
    expect run_command("{command} --out job.svg")
      == CommandResult { stdout: run_command(command).stdout }

    svg = read_file("job.svg") else ""
    expect svg.contains(">Pick 1 × HOSE-22<") and svg.contains(">Order 3 × HOSE-19<")
  })
}

test "a job that's refused, or can't be saved, prints and saves nothing" with scenarios {
  with_tool(() => {
    expect run_command("job small A -s 1 --out ./small")
      == CommandResult { exit_code: 2, stderr: "trails: the picture would overwrite the catalog\n" }

    wrong: [Str] = ["A:0 -s 1 -o job.svg", "A -o job.svg", "A -s 1 -o missing/job.svg"]
    for arguments in wrong {
      ended = run_command("job small {arguments}")
      expect ended.exit_code == 2 and ended.stdout == "" and ended.stderr != ""
    }

    expect read_file("small") == small and read_file("job.svg") is none
  })
}

const pump_and_lid = """
  part HOSE Adapter hose
  replace PUMP -> P2 for ..19999
  replace PUMP -> P3 + 2 x HOSE for 20000..
  only LID for ..9999
  stock P2 5
  stock P3 2
  stock HOSE 3
  stock LID 1
  """

test "a job for a range with two ends" with scenarios {
  expected = """
    Job for serials 40000 to 49999
      Pick 3 x HOSE  Adapter hose
      Pick 2 x P3
      Order 1 x HOSE  Adapter hose
      * 2 x PUMP: need 2
        * replaced by all of
          * P3: need 2, 2 in stock
          * 2 x HOSE: need 4, 3 in stock + 1 to order

    """
  expect_job(pump_and_lid, "PUMP:2 --serial 40000..49999 --out job.svg", expected)
}

test "a job for a range with no upper end" with scenarios {
  expected = """
    Job for serials from 20000
      Pick 2 x HOSE  Adapter hose
      Pick 1 x P3
      Can't supply 1 x LID
      * PUMP: need 1
        * replaced by all of
          * P3: need 1, 2 in stock
          * 2 x HOSE: need 2, 3 in stock

    """
  expect_job(pump_and_lid, "LID PUMP --serial 20000..", expected)
}

test "a job for all serials" with scenarios {
  expected =
    "Job for all serials\n  Pick 2 x HOSE  Adapter hose\n  * 2 x HOSE: need 2, 3 in stock\n"
  expect_job(pump_and_lid, "HOSE:2 --serial ..", expected)
}

test "a job for a range of one serial" with scenarios {
  expected = """
    Job for serial 500
      Pick 1 x LID
      Pick 1 x P2
      * PUMP: need 1
        * replaced by P2: need 1, 5 in stock
      * LID: need 1, 1 in stock

    """
  expect_job(pump_and_lid, "PUMP LID --serial 500..500", expected)
}

test "serials that need different plans each get their own, from the whole stock" with scenarios {
  expected = """
    3 plans for different serials. Pick and order for just one of them.

    Job for serials up to 9999
      Pick 1 x LID
      Pick 5 x P2
      * 5 x PUMP: need 5
        * replaced by P2: need 5, 5 in stock
      * LID: need 1, 1 in stock

    Job for serials 10000 to 19999
      Pick 5 x P2
      Can't supply 1 x LID
      * 5 x PUMP: need 5
        * replaced by P2: need 5, 5 in stock

    Job for serial 20000
      Pick 3 x HOSE  Adapter hose
      Pick 2 x P3
      Order 7 x HOSE  Adapter hose
      Order 3 x P3
      Can't supply 1 x LID
      * 5 x PUMP: need 5
        * replaced by all of
          * P3: need 5, 2 in stock + 3 to order
          * 2 x HOSE: need 10, 3 in stock + 7 to order

    """
  expect_job(pump_and_lid, "PUMP:5 LID --serial ..20000", expected)
}

test "a job with several plans says that they're alternatives, in its picture too" with scenarios {
  notice = "2 plans for different serials. Pick and order for just one of them."
  expected = """
    {notice}

    Job for serials 40000 to 44999
      Pick 1 x P2
      * PUMP: need 1
        * replaced by P2: need 1, 1 in stock

    Job for serials 45000 to 49999
      Order 1 x P3
      * PUMP: need 1
        * replaced by P3: need 1, 0 in stock + 1 to order

    """
  with_tool(() => {
    write_file(
      "pumps",
      "replace PUMP -> P2 for ..44999\nreplace PUMP -> P3 for 45000..\nstock P2 1",
    )
    expect run_command("job pumps PUMP --serial 40000..49999 --out job.svg")
      == CommandResult { stdout: expected }
    expect (read_file("job.svg") else "").contains(">{notice}</text>")
  })
}

test "a job's picture names its serials as its text does" with scenarios {
  titles: List<(Text, Text)> = [
    ("40000..49999", "Job for serials 40000 to 49999"),
    ("..49999", "Job for serials up to 49999"),
    ("40000..", "Job for serials from 40000"),
    ("..", "Job for all serials"),
    ("500..500", "Job for serial 500"),
  ]
  with_tool(() => {
    for (value, title) in titles {
      expect run_command("job small C -s {value} -o job.svg").stdout.starts_with("{title}\n")
      svg = read_file("job.svg") else ""
      expect svg.contains("<title>{title}</title>") and svg.contains(">{title}</text>")
    }
  })
}

test "a job for a range prints for each of its serials what that serial gets alone" (seed: u32)
    with scenarios {
  var rng = random.new(seed)
  (world, possible) = (World.random(edit rng), samples.random_serials(edit rng))
  parts = model.random_job(edit rng).map(((part, count)) => "P{part}:{count}").join(" ")
  with_tool(() => {
    // A job's parts have to be in the catalog.
    names = List.filled_by(model.part_count, part => "part P{part} Spare\n").join("")
    write_file("world", names + world.written())
    printed = run_command("job world {parts} -s {possible.first}..{possible.last}").stdout
    blocks = printed.split_text("\n\n").map(block => Text(block))
    notices = reader.notices_for(printed.count("Job for"))
    expect blocks[..notices.size] == notices

    plans = blocks[notices.size..].map(plan => {
      (title, rest) = plan.trim_end().cut('\n')
      (reader.job_ranges(title), Text(rest else ""))
    })

    expect Set.of(plans.map(((_, lines)) => lines)).size == plans.size
    for serial in [0, 1, 2, 3, 4, 5, serials.last_serial] {
      holding = plans.filter(((ranges, _)) => ranges.any(range => range.has(serial)))
      alone = run_command("job world {parts} -s {serial}").stdout
      expect holding.map(((_, lines)) => "Job for serial {serial}\n{lines}\n")
        == if possible.has(serial) { [alone] } else { [] }
    }
  })
}

test "two plans may have the same picks, and a plan's serials may be apart" with scenarios {
  text = """
    replace PUMP -> P2 for ..99 or 300..
    replace PUMP -> KIT for 100..199
    kit KIT = P2
    replace PUMP -> P3 for 200..299
    stock P2 1
    """
  expected = """
    3 plans for different serials. Pick and order for just one of them.

    Job for serials up to 99 and from 300
      Pick 1 x P2
      * PUMP: need 1
        * replaced by P2: need 1, 1 in stock

    Job for serials 100 to 199
      Pick 1 x P2
      * PUMP: need 1
        * replaced by KIT: need 1
          * contains P2: need 1, 1 in stock

    Job for serials 200 to 299
      Order 1 x P3
      * PUMP: need 1
        * replaced by P3: need 1, 0 in stock + 1 to order

    """
  expect_job(text, "PUMP --serial ..", expected)
}

test "a count that runs into its part is only refused in a list of parts" with scenarios {
  message = "'4xSCREW' runs a count into its part (write COUNT x PART, as in '4 x SCREW')"
  with_tool(() => {
    write_file("catalog", "replace 4xSCREW -> BOLT\nkit K=P2+4xSCREW # four\nstock SCREW 50\n")
    expect run_command("show catalog")
      == CommandResult { exit_code: 1, stderr: "trails: line 2: {message}\n" }
  })
}

test "save saves nothing if the catalog has the name of any part's card" with scenarios {
  text = "replace PUMP -> P2\nstock P2 1\n"
  with_tool(() => {
    write_file("cards/P2.svg", text)
    expect run_command("save cards/P2.svg --out cards") == CommandResult {
      exit_code: 2,
      stderr: "trails: the card for P2 would overwrite the catalog\n",
    }

    expect read_file("cards/P2.svg") == text and read_file("cards/PUMP.svg") is none
  })
}

test "a job is refused whole if its order is too large at one of its serials" with scenarios {
  with_tool(() => {
    write_file("catalog", "replace RACK -> PIN for ..8\nreplace RACK -> 2 x PIN for 9..\n")
    expect run_command("job catalog RACK:4611686018427387904 --serial 0..9") == CommandResult {
      exit_code: 2,
      stderr: "trails: with this job's order, the total stock is too large to count\n",
    }
  })
}
