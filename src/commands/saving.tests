// The files that `save` and `job --out` write, and those that they leave alone.
import random
import server/scenarios { CommandResult, read_file, run_command, write_file }
import ../main { small, with_tool }
import ../model { World }

test "save writes the card of each old part, and of no other" with scenarios {
  with_tool(() => {
    expect run_command("save washer --out out/cards") == CommandResult { stdout: "saved 5 cards\n" }
    for part in ["3363394", "661600", "8054968", "HOSE-22", "W1013091"] {
      expect read_file("out/cards/{part}.svg") == run_command("draw washer {part}").stdout
    }
  })
}

test "a slash in a part number stays inside the file's name" with scenarios {
  with_tool(() => {
    write_file("slashes", "replace A/../B -> C")
    expect run_command("save slashes --out out") == CommandResult { stdout: "saved 1 card\n" }
    expect read_file("out/A+..+B.svg") is not none
  })
}

test "a card never overwrites the catalog" with scenarios {
  with_tool(() => {
    write_file("A.svg", "replace A -> B")
    expect run_command("save A.svg --out .") == CommandResult {
      exit_code: 2,
      stderr: "trails: the card for A would overwrite the catalog\n",
    }

    expect read_file("A.svg") == "replace A -> B"

    // B isn't old, but the catalog has its card's name.
    write_file("in/B.svg", "replace A -> B")
    expect run_command("save in/B.svg --out in") == CommandResult {
      exit_code: 2,
      stderr: "trails: the card for B would overwrite the catalog\n",
    }

    expect read_file("in/B.svg") == "replace A -> B"
  })
}

test "save saves nothing if the catalog has the name of any part's card" with scenarios {
  text = "replace PUMP -> P2\nstock P2 1\n"
  with_tool(() => {
    write_file("cards/P2.svg", text)
    expect run_command("save cards/P2.svg --out cards") == CommandResult {
      exit_code: 2,
      stderr: "trails: the card for P2 would overwrite the catalog\n",
    }

    expect read_file("cards/P2.svg") == text and read_file("cards/PUMP.svg") is none
  })
}

test "save redraws the card of a part that's no longer old" with scenarios {
  with_tool(() => {
    write_file("pumps", "pair A <-> B\nstock B 1\nreplace GONE -> B")
    expect run_command("save pumps --out cards") == CommandResult { stdout: "saved 2 cards\n" }
    gone = read_file("cards/GONE.svg")

    write_file("pumps", "pair A <-> B\nstock A 1\nstock C 1")
    expect run_command("save pumps --out cards") == CommandResult { stdout: "saved 2 cards\n" }
    expect read_file("cards/A.svg") == run_command("draw pumps A").stdout
    expect read_file("cards/GONE.svg") == gone and read_file("cards/C.svg") is none
  })
}

test "after a save, no card in the folder is out of date with the catalog" (seed: u32)
    with scenarios {
  var rng = random.new(seed)
  with_tool(() => {
    for _ in 0..3 {
      world = World.random(edit rng)
      option = if rng.below(2) == 0 { "" } else { " --serial {rng.below(model.serial_count)}" }
      write_file("world", world.written().lower_ascii().replace("p3", "p/3"))
      parts = List.filled_by(model.part_count, number => "P{number}".replace("P3", "P/3"))
      files = parts.map(part => "out/{part.replace("/", "+")}.svg")
      earlier = files.map(file => read_file(file))
      saved = run_command("save world --out out{option}")

      var count = 0
      for number, part in parts {
        drawn = run_command("draw world {part}{option}")
        is_due = drawn.exit_code == 0 and (world.is_old(number) or earlier[number] is not none)
        expect read_file(files[number]) == if is_due { some(drawn.stdout) } else { earlier[number] }
        if is_due { count += 1 }
      }

      expect saved == CommandResult { stdout: "saved {count.with_noun("card", "cards")}\n" }
    }
  })
}

test "--out saves the job's picture, and prints the same" with scenarios {
  with_tool(() => {
    command = "job washer 3363394 HOSE-22:11 --serial 50000"
    expect run_command("{command} --out job.svg")
      == CommandResult { stdout: run_command(command).stdout }

    svg = read_file("job.svg") else ""
    expect svg.contains(">Pick 1 × HOSE-22<") and svg.contains(">Order 3 × HOSE-19<")
  })
}

test "a job that's refused, or can't be saved, prints and saves nothing" with scenarios {
  with_tool(() => {
    expect run_command("job small A -s 1 --out ./small")
      == CommandResult { exit_code: 2, stderr: "trails: the picture would overwrite the catalog\n" }

    wrong: [Str] = ["A:0 -s 1 -o job.svg", "A -o job.svg", "A -s 1 -o missing/job.svg"]
    for arguments in wrong {
      ended = run_command("job small {arguments}")
      expect ended.exit_code == 2 and ended.stdout == "" and ended.stderr != ""
    }

    expect read_file("small") == small and read_file("job.svg") is none
  })
}
