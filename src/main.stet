import cli
import io
import system
import ./card { Card }
import ./catalog { Catalog, Item, Items, PartNumber, Quantity }
import ./job { Job }
import ./outline
import ./parser { BadCatalog }
import ./picture
import ./plan { TooLarge }
import ./serials { Range, Serial }
import ./syntax

// Shows how discontinued parts were replaced, and the routes that end in stock.
data Options {
  serial: Text?,  // only cover this serial number, or a range such as 40000..49999
  command: Command,
}

type Command =
  | show(catalog: cli.File, parts: List<Text>)  // print the trails of some or all old parts
  | draw(catalog: cli.File, part: Text)  // print one part's card as SVG
  | save(catalog: cli.File, Save)  // save a card for each old part, as PART.svg
  | job(catalog: cli.File, parts: List<Text>, Drawing)  // plan a repair, from each PART[:COUNT]

data Save { folder: cli.File }

data Drawing {
  file: cli.File?,  // also save the job as an SVG picture
}

Options is cli.Cli { serial as "-s --serial NUMBER", command as "COMMAND" }
Save is cli.Cli { folder as "-o --out FOLDER" }
Drawing is cli.Cli { file as "-o --out FILE" }

// A command that can't be carried out as it was given.
data Refusal { message: Text }

fn main() -> u8 {
  options = cli.read<Options>("trails") catch e { return cli.report(e) }
  run(options) catch e {
    return match e {
      BadCatalog(bad) => {
        for mistake in bad.mistakes { _ = report(1, "line {mistake.line}: {mistake.message}") }
        1
      }
      Refusal(refusal) => report(2, refusal.message)
      TooLarge(_) => report(2, "with this job's order, the total stock is too large to count")
      io.Error(failure) => report(2, "{failure}")
    }
  }

  0
}

fn report(exit_code: u8, message: Str) -> u8 {
  io.report(exit_code, "trails: {system.unquoted_line(message)}")
}

fn run(options: Options) {
  wanted = if options.serial is some(value) { wanted_serials(value) } else { serials.every_serial }

  match options.command {
    :show(file, names) => show(load(file), names, wanted)
    :draw(file, name) => draw(load(file), name, wanted)
    :save(file, to) => save(load(file), file.path(), to.folder.path(), wanted)
    :job(file, arguments, drawing) => {
      if options.serial is none { fail Refusal { message: "a job needs --serial NUMBER" } }
      plan_job(load(file), file.path(), arguments, wanted, drawing.file?.path())
    }
  }
}

fn wanted_serials(value: Str) -> Range {
  // A serial by itself may have a sign, which the catalog doesn't allow.
  if value.to_int() is some(number) and Serial.of(number) is some(serial) {
    return Range { first: serial, last: serial }
  }

  syntax.range(value) catch e {
    fail Refusal { message: "--serial '{value}' isn't a serial or one range: {e.message}" }
  }
}

fn load(file: cli.File) -> Catalog { parser.parse(io.read_text(file.path())) }

fn known_part(catalog: Catalog, name: Str) -> PartNumber {
  part = name.upper_ascii()
  if not catalog.parts.has(part) { fail Refusal { message: "the catalog has no part '{name}'" } }
  part
}

fn show(catalog: Catalog, names: [Text], wanted: Range) {
  parts = if names.is_empty() {
    catalog.old_parts()
  } else {
    names.map(name => known_part(catalog, name))
  }

  io.with_stdout(add => {
    for index, part in parts {
      if index > 0 { add("\n\n") }
      add(outline.of_card(catalog, Card(catalog, part, wanted)))
    }
  })
}

fn draw(catalog: Catalog, name: Str, wanted: Range) {
  svg = picture.of_card(catalog, Card(catalog, known_part(catalog, name), wanted))
  io.with_stdout(add => add(svg))
}

fn save(catalog: Catalog, source: Path, folder: Path, wanted: Range) {
  io.make_folders(folder)

  // A part that's no longer old may have a card from an earlier save, which would go stale.
  files =
    Set.of(io.list(folder).filter(entry => entry.stat.kind is not :folder).map(entry => entry.name))
  var parts = Set.of(catalog.old_parts())
  parts.extend(catalog.parts.keys().filter(part => files.has(card_name(part))))
  for part in parts {
    if io.is_same_file(card_path(folder, part), source) {
      fail Refusal { message: "the card for {part} would overwrite the catalog" }
    }
  }

  for part in parts {
    svg = picture.of_card(catalog, Card(catalog, part, wanted))
    io.save(card_path(folder, part), svg, durable: false)  // A card can always be drawn again.
  }

  Console.print("saved {parts.size.with_noun("card", "cards")}")
}

fn card_path(folder: Path, part: Str) -> Path { "{folder}/{card_name(part)}" }

// A part number can't contain a plus sign, so no two parts get the same file.
fn card_name(part: Str) -> Text { "{part.replace("/", "+")}.svg" }

fn plan_job(catalog: Catalog, source: Path, arguments: [Text], wanted: Range, out: Path?) {
  claim before io.save(path, _) { io.is_same_file(path, source) returned false }

  job = Job(catalog, wanted_items(catalog, arguments), wanted)
  if out is some(path) {
    if io.is_same_file(path, source) {
      fail Refusal { message: "the picture would overwrite the catalog" }
    }

    io.save(path, picture.of_job(catalog, job))
  }

  io.with_stdout(add => add(outline.of_job(catalog, job)))
}

// Reads each PART[:COUNT]. A part that's named again adds to its first mention.
fn wanted_items(catalog: Catalog, arguments: [Text]) -> Items {
  var counts = Map<PartNumber, Int>()
  for argument in arguments {
    (name, digits) = argument.cut(':')
    part = known_part(catalog, name) catch e {
      fail Refusal { message: if digits is none { e.message } else { "'{argument}': {e.message}" } }
    }

    count = count_of(digits else "1") else fail Refusal {
      message: "'{argument}': a count is a whole number from 1 to {Int.max_value()}",
    }

    edit total = counts.get_or_insert(part, 0)
    total = total.checked_add(count)
      else fail Refusal { message: "'{argument}': that makes too many of {part} to count" }
  }

  Items.of(counts.map((part, quantity) => Item { part, quantity }))
    else fail Refusal { message: "a job needs at least one part" }
}

fn count_of(digits: Str) -> Quantity? { Quantity.of(try digits.parse_digits(10)) }
