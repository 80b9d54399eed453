// Runs the real main on a simulated machine. The tests of each command are in commands/.
import random
import server/scenarios { CommandResult, read_file, run_command, start_command, write_file }
import ./model { World }

pub const washer: [u8] = embed "../examples/washer.txt"

pub const small = """
  part A Pump
  part C Seal
  replace A -> K for 100..
  replace A -> B for ..199
  pair B <-> B2
  kit K = 2 x C + D
  replace D -> C for ..299
  replace D -> A + E for 300..
  only E for 1
  stock B2 1
  stock C 2
  """

pub const three_pumps = """
  replace PUMP -> P2 for ..19999
  replace PUMP -> P3 for 20000..49999
  replace PUMP -> P4 for 50000..
  stock P2 1
  stock P3 4
  """

pub fn with_tool(scene: fn()) {
  files: [(Str, [u8])] = [("washer", washer), ("small", small), ("bad", "stock A\n\nkit K")]
  scenarios.run(main, autostart: false, files: files, scene)
}

pub fn expect_shown(text: Str, parts: Str, expected: Str) {
  with_tool(() => {
    write_file("catalog", text)
    expect run_command("show catalog {parts}") == CommandResult { stdout: expected }
  })
}

pub fn expect_job(text: Str, arguments: Str, expected: Str) {
  with_tool(() => {
    write_file("catalog", text)
    expect run_command("job catalog {arguments}") == CommandResult { stdout: expected }
  })
}

test "a reader that goes away ends the tool with 141" with scenarios {
  with_tool(() => {
    process = start_command("show washer")
    process.close_output()
    expect process.wait_for_exit(1m) == 141
  })
}

test "every command gives the cards of the old parts, for the serials that were asked for" (
  seed: u32,
) with scenarios {
  var rng = random.new(seed)
  world = World.random(edit rng)
  serial = rng.below(model.serial_count)
  last = serial + rng.below(model.serial_count)
  (option, wanted) = match rng.below(6) {
    0 => ("", serials.every_serial)
    1 => (" --serial {serial}..{last}", Range { first: serial, last })
    2 => (" --serial ..{serial}", Range { first: 0, last: serial })
    3 => (" --serial {serial}..", Range { first: serial, last: serials.last_serial })
    else => (" --serial {serial}", Range { first: serial, last: serial })
  }

  parsed = parser.parse(world.written())
  with_tool(() => {
    write_file("world", world.written())
    expect run_command("save world --out out{option}").exit_code == 0

    var texts = List<Text>()
    for number in 0..model.part_count {
      saved = read_file("out/P{number}.svg")
      expect (saved is not none) == world.is_old(number)
      if saved is none { continue }

      expected = Card(parsed, "P{number}", wanted)
      expect saved == picture.of_card(parsed, expected)
      expect saved == run_command("draw world P{number}{option}").stdout
      texts.push(outline.of_card(parsed, expected))
    }

    expect run_command("show world{option}") == CommandResult { stdout: texts.join("\n\n") }
  })
}

const readme: [u8] = embed "../README.md"

test "the examples in README.md print what it shows" with scenarios {
  examples = readme.utf8_lossy().split_text("\n    $ tmp/main ").map(rest => Text(rest))[1..]
  expect examples.size == 2
  with_tool(() => {
    write_file("examples/washer.txt", washer)
    for example in examples {
      // An example goes on until the next line of prose.
      lines = example.lines()
      shown = lines[1..].split_where(line => not line.is_empty() and not line.starts_with(" "))[0]
      stdout = shown.map(line => line.trim_prefix("    ")).join("\n")
      expect run_command(lines[0]) == CommandResult { stdout }
    }
  })
}
