// What `show` and `draw` print.
import server/scenarios { CommandResult, run_command, write_file }
import ../main { expect_shown, three_pumps, washer, with_tool }
import ../serials

test "show prints each band with its picks and its trail" with scenarios {
  expected = """
    A  Pump

    Serials up to 99
      Pick 1 x B2
      * A: need 1
        * replaced by B = B2: need 1, 1 in stock

    Serials 100 to 199
      Pick 1 x B2
      * A: need 1
        * replaced by B = B2: need 1, 1 in stock
        - or replaced by K: need 1
          - contains all of (not enough stock for all of these together)
            - 2 x C: need 2, 2 in stock
            - D: need 1
              - replaced by C: need 1, 2 in stock

    Serials 200 to 299
      No route to stock
      - A: need 1
        - replaced by K: need 1
          - contains all of (not enough stock for all of these together)
            - 2 x C: need 2, 2 in stock
            - D: need 1
              - replaced by C: need 1, 2 in stock

    Serials from 300
      No route to stock
      - A: need 1
        - replaced by K: need 1
          - contains all of
            - 2 x C: need 2, 2 in stock
            - D: need 1
              - replaced by all of
                - A: need 1, loops back
                - E: doesn't fit these serials

    """
  with_tool(() => {
    expect run_command("show small a") == CommandResult { stdout: expected }
  })
}

test "--serial leaves out the other serials" with scenarios {
  expected = """
    3363394  Drain pump, two-port

    Serial 50000
      Pick 2 x CLAMP-S  Spring clamp
      Pick 3 x FOOT-R  Rubber isolator
      Pick 1 x HOSE-19  Adapter hose, 19 mm
      Pick 1 x HOSE-22  Adapter hose, 22 mm
      Pick 12 x SCREW-8  Screw, #8 x 12 mm
      Pick 1 x W1053630  Drain pump, direct drive
      * 3363394: need 1
        * replaced by KIT-280: need 1
          * contains all of
            * W1053630: need 1, 3 in stock
            * 2 x HOSE-22: need 2, only 1 in stock
              * replaced by all of
                * HOSE-19: need 1, 9 in stock
                * 2 x CLAMP-S: need 2, 40 in stock
            * 3 x KIT-MT4: need 3
              * contains all of
                * FOOT-R: need 3, 14 in stock
                * 4 x SCREW-8: need 12, 250 in stock

    """
  with_tool(() => {
    expect run_command("show washer 3363394 --serial 50000") == CommandResult { stdout: expected }
  })
}

test "with no part named, show covers every old part" with scenarios {
  with_tool(() => {
    cards = run_command("show small").stdout.split_text("\n\n\n")
    expect cards.map(text => Text(text.cut('\n').0)) == ["A  Pump", "B", "D"]
  })
}

test "draw prints a card" with scenarios {
  with_tool(() => {
    svg = run_command("draw washer 661600").stdout
    expect svg.starts_with("<svg xmlns=") and svg.ends_with("</svg>\n")
    expect svg.contains(">Serials up to 29999 and from 60000<")
      and svg.contains(">Pick 4 × SCREW-8<")
    expect not run_command("draw washer 661600 -s 30000").stdout.contains("Serials")
  })
}

const pump_card: [u8] = embed "../../test/expected/pump.svg"

test "a card with a route and a dead end is drawn exactly" with scenarios {
  text = """
    part PUMP Pump <old> & hose
    replace PUMP -> P2
    replace PUMP -> P3 + 2 x CLIP
    stock P3 1
    stock CLIP 5
    """
  with_tool(() => {
    write_file("catalog", text)
    expect run_command("draw catalog PUMP") == CommandResult { stdout: pump_card.utf8_lossy() }
  })
}

test "replacements that come full circle are equivalents, even inside nested kits" with scenarios {
  text = """
    \u{feff}# pumps
    replace OLDER -> pump
    replace pump -> 2 × kit-a
    kit KIT-A = 3 x KIT-B + SEAL
    kit KIT-B = 5 x SCREW + SEAL
    replace SEAL -> S2
    replace S2 -> S3
    replace S3 -> SEAL
    stock OLDER 9
    stock SCREW 30
    stock SEAL 1
    stock S2 4
    stock S3 9
    """
  expected = """
    PUMP

    All serials
      Pick 4 x S2
      Pick 3 x S3
      Pick 30 x SCREW
      Pick 1 x SEAL
      * PUMP: need 1
        * replaced by 2 x KIT-A: need 2
          * contains all of
            * 3 x KIT-B: need 6
              * contains all of
                * 5 x SCREW: need 30, 30 in stock
                * SEAL = S2 = S3: need 6 (8 in all), 14 in stock
            * SEAL = S2 = S3: need 2 (8 in all), 14 in stock

    """
  expect_shown(text, "pump", expected)
}

test "a branch that loops back, or needs more of a part above, is a dead end" with scenarios {
  text = """
    replace DOOR -> HINGE
    replace DOOR -> 5 x HINGE + PIN
    replace HINGE -> H2
    replace HINGE -> DOOR + PIN
    stock H2 2
    stock PIN 1
    """
  expected = """
    DOOR

    All serials
      Pick 1 x H2
      * DOOR: need 1
        * replaced by HINGE: need 1
          * replaced by H2: need 1, 2 in stock
          - or replaced by all of
            - DOOR: need 1, loops back
            - PIN: need 1, 1 in stock
        - or replaced by all of
          - 5 x HINGE: need 5, can't be supplied, see above
          - PIN: need 1, 1 in stock

    """
  expect_shown(text, "DOOR", expected)
}

test "a pair only holds where both parts fit, and a dead end's need may be huge" with scenarios {
  text = """
    replace RACK -> 4294967296 x TRAY
    kit TRAY = 4294967296 x PIN
    stock PIN 7
    pair BELT <-> BELT2 for ..99
    only BELT2 for 50..
    stock BELT2 1
    """
  expected = """
    BELT

    Serials up to 49
      No route to stock
      - BELT: need 1
        - swaps with BELT2: doesn't fit these serials

    Serials 50 to 99
      Pick 1 x BELT2
      * BELT = BELT2: need 1, 1 in stock

    Serials from 100
      No route to stock
      - BELT: need 1, none in stock


    RACK

    All serials
      No route to stock
      - RACK: need 1
        - replaced by 4294967296 x TRAY: need 4294967296
          - contains 4294967296 x PIN: need 18446744073709551616, only 7 in stock

    """
  expect_shown(text, "", expected)
}

test "a carriage return alone ends a line" with scenarios {
  text = "part PUMP Drain pump\r\nreplace PUMP -> P2\nstock P2 1\n"
    + "# late machines\ronly P2 for 5000..\r"
  expected = """
    PUMP  Drain pump

    Serial 100
      No route to stock
      - PUMP: need 1
        - replaced by P2: doesn't fit these serials

    """
  expect_shown(text, "PUMP --serial 100", expected)

  with_tool(() => {
    write_file("catalog", "# pumps\r\nreplace PUMP -> P2\r\rpart P2 New pump\rstock P2 many\r")
    expect run_command("show catalog") == CommandResult {
      exit_code: 1,
      stderr: "trails: line 5: 'many' isn't a whole number from 0 to {Int.max_value()}\n",
    }

    write_file("catalog", washer.replace("\n", "\r"))
    expect run_command("save catalog -o cards") == CommandResult { stdout: "saved 5 cards\n" }
  })
}

test "a range cuts each heading down, and leaves off the bands outside it" with scenarios {
  expected = """
    PUMP

    Serials 40000 to 49999
      Pick 1 x P3
      * PUMP: need 1
        * replaced by P3: need 1, 4 in stock

    Serial 50000
      No route to stock
      - PUMP: need 1
        - replaced by P4: need 1, none in stock

    """
  expect_shown(three_pumps, "PUMP --serial 40000..50000", expected)
}

test "a range cuts down a band whose serials are apart" with scenarios {
  text = """
    part TIMER Timer, mechanical
    replace TIMER -> BOARD-A
    replace TIMER -> BOARD-B + 2 x SCREW
    only BOARD-A for 30000..59999
    stock BOARD-A 2
    stock BOARD-B 1
    stock SCREW 9
    """
  expected = """
    TIMER  Timer, mechanical

    Serials up to 29999 and 60000 to 69999
      Pick 1 x BOARD-B
      Pick 2 x SCREW
      * TIMER: need 1
        * replaced by all of
          * BOARD-B: need 1, 1 in stock
          * 2 x SCREW: need 2, 9 in stock
        - or replaced by BOARD-A: doesn't fit these serials

    Serials 30000 to 59999
      Pick 1 x BOARD-A
      * TIMER: need 1
        * replaced by BOARD-A: need 1, 2 in stock
        o or replaced by all of
          o BOARD-B: need 1, 1 in stock
          o 2 x SCREW: need 2, 9 in stock

    """
  expect_shown(text, "--serial ..69999", expected)
}

test "the same serials give the same card, however they're written" with scenarios {
  most = serials.last_serial
  alike: List<(Text, Text)> = [
    ("-s ..", ""),
    ("-s 0..{most}", ""),
    ("-s 500..500", "-s 500"),
    ("-s +0500", "-s 500"),
    ("-s -0", "-s 0"),
    ("-s ..0", "-s 0"),
    ("-s {most}..", "-s {most}"),
  ]
  with_tool(() => {
    for (one, other) in alike {
      expect run_command("show small {one}")
        == CommandResult { stdout: run_command("show small {other}").stdout }
    }
  })
}
