// These tests run the real main on a simulated machine.
import random
import server/scenarios { CommandResult, read_file, run_command, start_command, write_file }
import ./model { World }

const washer: [u8] = embed "../examples/washer.txt"

const small = """
  part A Pump
  part C Seal
  replace A -> K for 100..
  replace A -> B for ..199
  pair B <-> B2
  kit K = 2 x C + D
  replace D -> C for ..299
  replace D -> A + E for 300..
  only E for 1
  stock B2 1
  stock C 2
  """

fn with_tool(scene: fn()) {
  files: [(Str, [u8])] = [("washer", washer), ("small", small), ("bad", "stock A\n\nkit K")]
  scenarios.run(main, autostart: false, files: files, scene)
}

test "show prints each band with its picks and its trail" with scenarios {
  expected = """
    A  Pump

    Serials up to 99
      Pick 1 x B2
      * A: need 1
        * replaced by B = B2: need 1, 1 in stock

    Serials 100 to 199
      Pick 1 x B2
      * A: need 1
        * replaced by B = B2: need 1, 1 in stock
        - or replaced by K: need 1
          - contains all of (not enough stock for all of these together)
            - 2 x C: need 2, 2 in stock
            - D: need 1
              - replaced by C: need 1, 2 in stock

    Serials 200 to 299
      No route to stock
      - A: need 1
        - replaced by K: need 1
          - contains all of (not enough stock for all of these together)
            - 2 x C: need 2, 2 in stock
            - D: need 1
              - replaced by C: need 1, 2 in stock

    Serials from 300
      No route to stock
      - A: need 1
        - replaced by K: need 1
          - contains all of
            - 2 x C: need 2, 2 in stock
            - D: need 1
              - replaced by all of
                - A: need 1, loops back
                - E: doesn't fit these serials

    """
  with_tool(() => {
    expect run_command("show small a") == CommandResult { stdout: expected }
  })
}

test "--serial leaves out the other serials" with scenarios {
  expected = """
    3363394  Drain pump, two-port

    Serial 50000
      Pick 2 x CLAMP-S  Spring clamp
      Pick 3 x FOOT-R  Rubber isolator
      Pick 1 x HOSE-19  Adapter hose, 19 mm
      Pick 1 x HOSE-22  Adapter hose, 22 mm
      Pick 12 x SCREW-8  Screw, #8 x 12 mm
      Pick 1 x W1053630  Drain pump, direct drive
      * 3363394: need 1
        * replaced by KIT-280: need 1
          * contains all of
            * W1053630: need 1, 3 in stock
            * 2 x HOSE-22: need 2, only 1 in stock
              * replaced by all of
                * HOSE-19: need 1, 9 in stock
                * 2 x CLAMP-S: need 2, 40 in stock
            * 3 x KIT-MT4: need 3
              * contains all of
                * FOOT-R: need 3, 14 in stock
                * 4 x SCREW-8: need 12, 250 in stock

    """
  with_tool(() => {
    expect run_command("show washer 3363394 --serial 50000") == CommandResult { stdout: expected }
  })
}

test "with no part named, show covers every old part" with scenarios {
  with_tool(() => {
    cards = run_command("show small").stdout.split_text("\n\n\n")
    expect cards.map(text => Text(text.cut('\n').0)) == ["A  Pump", "B", "D"]
  })
}

test "draw prints a card" with scenarios {
  with_tool(() => {
    svg = run_command("draw washer 661600").stdout
    expect svg.starts_with("<svg xmlns=") and svg.ends_with("</svg>\n")
    expect svg.contains(">Serials up to 29999 and from 60000<")
      and svg.contains(">Pick 4 × SCREW-8<")
    expect not run_command("draw washer 661600 -s 30000").stdout.contains("Serials")
  })
}

test "save writes the card of each old part, and of no other" with scenarios {
  with_tool(() => {
    expect run_command("save washer --out out/cards") == CommandResult { stdout: "saved 5 cards\n" }
    for part in ["3363394", "661600", "8054968", "HOSE-22", "W1013091"] {
      expect read_file("out/cards/{part}.svg") == run_command("draw washer {part}").stdout
    }
  })
}

test "a slash in a part number stays inside the file's name" with scenarios {
  with_tool(() => {
    write_file("slashes", "replace A/../B -> C")
    expect run_command("save slashes --out out") == CommandResult { stdout: "saved 1 card\n" }
    expect read_file("out/A+..+B.svg") is not none
  })
}

test "a card never overwrites the catalog" with scenarios {
  with_tool(() => {
    write_file("A.svg", "replace A -> B")
    expect run_command("save A.svg --out .") == CommandResult {
      exit_code: 2,
      stderr: "trails: the card for A would overwrite the catalog\n",
    }

    expect read_file("A.svg") == "replace A -> B"

    // B isn't old, but the catalog has its card's name.
    write_file("in/B.svg", "replace A -> B")
    expect run_command("save in/B.svg --out in") == CommandResult {
      exit_code: 2,
      stderr: "trails: the card for B would overwrite the catalog\n",
    }

    expect read_file("in/B.svg") == "replace A -> B"
  })
}

test "each kind of mistake has its message and exit code" with scenarios {
  with_tool(() => {
    expect run_command("show bad") == CommandResult {
      exit_code: 1,
      stderr: "trails: line 1: expected the form 'stock NUMBER COUNT'\n"
        + "trails: line 3: expected the form 'kit NUMBER = PART + 2 x PART'\n",
    }

    expect run_command("show small A Q")
      == CommandResult { exit_code: 2, stderr: "trails: the catalog has no part 'Q'\n" }
    expect run_command("show x")
      == CommandResult { exit_code: 2, stderr: "trails: \"x\": no such file or folder\n" }
    expect run_command("show small --serial=-1").exit_code == 2
  })
}

test "a reader that goes away ends the tool with 141" with scenarios {
  with_tool(() => {
    process = start_command("show washer")
    process.close_output()
    expect process.wait_for_exit(1m) == 141
  })
}

test "every command gives the cards of the old parts, for the serials that were asked for" (
  seed: u32,
) with scenarios {
  var rng = random.new(seed)
  world = World.random(edit rng)
  serial = rng.below(model.serial_count)
  (option, wanted) = if rng.below(3) == 0 {
    ("", serials.every_serial)
  } else {
    (" --serial {serial}", Range { first: serial, last: serial })
  }

  parsed = parser.parse(world.written())
  with_tool(() => {
    write_file("world", world.written())
    expect run_command("save world --out out{option}").exit_code == 0

    var texts = List<Text>()
    for number in 0..model.part_count {
      saved = read_file("out/P{number}.svg")
      expect (saved is not none) == world.is_old(number)
      if saved is none { continue }

      expected = Card(parsed, "P{number}", wanted)
      expect saved == picture.picture(parsed, expected)
      expect saved == run_command("draw world P{number}{option}").stdout
      texts.push(outline.outline(parsed, expected))
    }

    expect run_command("show world{option}") == CommandResult { stdout: texts.join("\n\n") }
  })
}

test "save redraws the card of a part that's no longer old" with scenarios {
  with_tool(() => {
    write_file("pumps", "pair A <-> B\nstock B 1\nreplace GONE -> B")
    expect run_command("save pumps --out cards") == CommandResult { stdout: "saved 2 cards\n" }
    gone = read_file("cards/GONE.svg")

    write_file("pumps", "pair A <-> B\nstock A 1\nstock C 1")
    expect run_command("save pumps --out cards") == CommandResult { stdout: "saved 2 cards\n" }
    expect read_file("cards/A.svg") == run_command("draw pumps A").stdout
    expect read_file("cards/GONE.svg") == gone and read_file("cards/C.svg") is none
  })
}

test "after a save, no card in the folder is out of date with the catalog" (seed: u32)
    with scenarios {
  var rng = random.new(seed)
  with_tool(() => {
    for _ in 0..3 {
      world = World.random(edit rng)
      option = if rng.below(2) == 0 { "" } else { " --serial {rng.below(model.serial_count)}" }
      write_file("world", world.written().lower_ascii().replace("p3", "p/3"))
      parts = List.filled_by(model.part_count, number => "P{number}".replace("P3", "P/3"))
      files = parts.map(part => "out/{part.replace("/", "+")}.svg")
      earlier = files.map(file => read_file(file))
      saved = run_command("save world --out out{option}")

      var count = 0
      for number, part in parts {
        drawn = run_command("draw world {part}{option}")
        is_due = drawn.exit_code == 0 and (world.is_old(number) or earlier[number] is not none)
        expect read_file(files[number]) == if is_due { some(drawn.stdout) } else { earlier[number] }
        if is_due { count += 1 }
      }

      expect saved == CommandResult { stdout: "saved {count.with_noun("card", "cards")}\n" }
    }
  })
}

fn expect_shown(text: Str, parts: Str, expected: Str) {
  with_tool(() => {
    write_file("catalog", text)
    expect run_command("show catalog {parts}") == CommandResult { stdout: expected }
  })
}

test "a shortfall is shared when no one replacement has enough" with scenarios {
  text = """
    replace DRUM -> 4 x R
    replace R -> R1
    replace R -> R2
    stock R1 2
    stock R2 2
    replace DOOR -> LEFT + RIGHT
    replace LEFT -> H
    replace RIGHT -> H
    replace H -> H1
    replace H -> H2
    stock H1 1
    stock H2 1
    """
  expected = """
    DRUM

    All serials
      Pick 2 x R1
      Pick 2 x R2
      * DRUM: need 1
        * replaced by 4 x R: need 4
          * replaced by R1: need 2, 2 in stock
          * and replaced by R2: need 2, 2 in stock


    DOOR

    All serials
      Pick 1 x H1
      Pick 1 x H2
      * DOOR: need 1
        * replaced by all of
          * LEFT: need 1
            * replaced by H: need 1 (2 in all)
              * replaced by H1: need 1, 1 in stock
              * and replaced by H2: need 1, 1 in stock
          * RIGHT: need 1
            * replaced by H: need 1 (2 in all), see above

    """
  expect_shown(text, "DRUM DOOR", expected)
}

test "each line covers as many as it can, in the catalog's order" with scenarios {
  text = """
    #rollers, as counted
    part CLIP Clip, #8
    replace DRUM -> 5 x R
    replace R -> R1
    replace R -> R2 + 2 x CLIP  # two #8 clips for each
    replace R -> R3
    stock R 1
    stock R1 3
    stock R2 2
    stock R3 1
    stock CLIP 8
    """
  expected = """
    DRUM

    All serials
      Pick 2 x CLIP  Clip, #8
      Pick 1 x R
      Pick 3 x R1
      Pick 1 x R2
      * DRUM: need 1
        * replaced by 5 x R: need 5, only 1 in stock
          * replaced by R1: need 3, 3 in stock
          * and replaced by all of
            * R2: need 1, 2 in stock
            * 2 x CLIP: need 2, 8 in stock
          - or replaced by R3: need 4, only 1 in stock

    """
  expect_shown(text, "DRUM", expected)
}

test "a share leaves what the rest of the route needs" with scenarios {
  text = """
    replace DRUM -> 4 x R + 2 x R1
    replace R -> R1
    replace R -> R2
    stock R1 4
    stock R2 3
    """
  expected = """
    DRUM

    All serials
      Pick 4 x R1
      Pick 2 x R2
      * DRUM: need 1
        * replaced by all of
          * 4 x R: need 4
            * replaced by R1: need 2 (4 in all), 4 in stock
            * and replaced by R2: need 2, 3 in stock
          * 2 x R1: need 2 (4 in all), 4 in stock

    """
  expect_shown(text, "DRUM", expected)
}

test "only the serials with no other route share a shortfall" with scenarios {
  text = """
    only P2 for 100..
    replace RACK -> 3000000 x PIN
    replace PIN -> P1
    replace PIN -> P2 for 100..
    replace PIN -> P3 for 200..
    stock P1 2000000
    stock P2 2000000
    stock P3 3000000
    """
  expected = """
    RACK

    Serials up to 99
      No route to stock
      - RACK: need 1
        - replaced by 3000000 x PIN: need 3000000
          - replaced by P1: need 3000000, only 2000000 in stock

    Serials 100 to 199
      Pick 2000000 x P1
      Pick 1000000 x P2
      * RACK: need 1
        * replaced by 3000000 x PIN: need 3000000
          * replaced by P1: need 2000000, 2000000 in stock
          * and replaced by P2: need 1000000, 2000000 in stock

    Serials from 200
      Pick 3000000 x P3
      * RACK: need 1
        * replaced by 3000000 x PIN: need 3000000
          * replaced by P3: need 3000000, 3000000 in stock
          - or replaced by P1: need 3000000, only 2000000 in stock
          - or replaced by P2: need 3000000, only 2000000 in stock

    """
  expect_shown(text, "RACK", expected)
}

test "a branch that sharing can fill is also possible, and shows its shares" with scenarios {
  text = """
    replace DRUM -> 4 x R
    replace DRUM -> NEW
    replace R -> R1
    replace R -> R2
    stock R1 3
    stock R2 2
    stock NEW 1
    """
  expected = """
    DRUM

    All serials
      Pick 1 x NEW
      * DRUM: need 1
        * replaced by NEW: need 1, 1 in stock
        o or replaced by 4 x R: need 4
          o replaced by R1: need 3, 3 in stock
          o and replaced by R2: need 1, 2 in stock

    """
  expect_shown(text, "DRUM", expected)
}
