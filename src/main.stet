import cli
import io
import system
import ./card { Card }
import ./catalog { Catalog, PartNumber }
import ./outline
import ./parser { BadCatalog }
import ./picture
import ./serials { Range, Serial }

// Shows how discontinued parts were replaced, and the routes that end in stock.
data Options {
  serial: Serial?,  // only cover this serial number
  command: Command,
}

type Command =
  | show(catalog: cli.File, parts: List<Text>)  // print the trails of some or all old parts
  | draw(catalog: cli.File, part: Text)         // print one part's card as SVG
  | save(catalog: cli.File, Save)               // save a card for each old part, as PART.svg

data Save { folder: cli.File }

Options is cli.Cli { serial as "-s --serial NUMBER", command as "COMMAND" }
Save is cli.Cli { folder as "-o --out FOLDER" }

// A command that can't be carried out as it was given.
data Refusal { message: Text }

fn main() -> u8 {
  options = cli.read<Options>("trails") catch e { return cli.report(e) }
  run(options) catch e {
    return match e {
      BadCatalog(bad) => {
        for mistake in bad.mistakes { _ = report(1, "line {mistake.line}: {mistake.message}") }
        1
      }
      Refusal(refusal) => report(2, refusal.message)
      io.Error(failure) => report(2, "{failure}")
    }
  }

  0
}

fn report(exit_code: u8, message: Str) -> u8 {
  io.report(exit_code, "trails: {system.unquoted_line(message)}")
}

fn run(options: Options) {
  wanted = if options.serial is some(serial) {
    Range { first: serial, last: serial }
  } else {
    serials.every_serial
  }

  match options.command {
    :show(file, names) => show(load(file), names, wanted)
    :draw(file, name) => draw(load(file), name, wanted)
    :save(file, to) => save(load(file), file.path(), to.folder.path(), wanted)
  }
}

fn load(file: cli.File) -> Catalog { parser.parse(io.read_text(file.path())) }

fn known_part(catalog: Catalog, name: Str) -> PartNumber {
  part = name.upper_ascii()
  if not catalog.parts.has(part) { fail Refusal { message: "the catalog has no part '{name}'" } }
  part
}

fn show(catalog: Catalog, names: [Text], wanted: Range) {
  parts = if names.is_empty() {
    catalog.old_parts()
  } else {
    names.map(name => known_part(catalog, name))
  }

  io.with_stdout(add => {
    for index, part in parts {
      if index > 0 { add("\n\n") }
      add(outline.outline(catalog, Card(catalog, part, wanted)))
    }
  })
}

fn draw(catalog: Catalog, name: Str, wanted: Range) {
  svg = picture.picture(catalog, Card(catalog, known_part(catalog, name), wanted))
  io.with_stdout(add => add(svg))
}

fn save(catalog: Catalog, source: Path, folder: Path, wanted: Range) {
  io.make_folders(folder)

  // A part that's no longer old may have a card from an earlier save, which would go stale.
  files =
    Set.of(io.list(folder).filter(entry => entry.stat.kind is not :folder).map(entry => entry.name))
  var parts = Set.of(catalog.old_parts())
  parts.extend(catalog.parts.keys().filter(part => files.has(card_name(part))))
  for part in parts {
    if io.is_same_file(card_path(folder, part), source) {
      fail Refusal { message: "the card for {part} would overwrite the catalog" }
    }
  }

  for part in parts {
    svg = picture.picture(catalog, Card(catalog, part, wanted))
    io.save(card_path(folder, part), svg, durable: false)  // A card can always be drawn again.
  }

  Console.print("saved {parts.size.with_noun("card", "cards")}")
}

fn card_path(folder: Path, part: Str) -> Path { "{folder}/{card_name(part)}" }

// A part number can't contain a plus sign, so no two parts get the same file.
fn card_name(part: Str) -> Text { "{part.replace("/", "+")}.svg" }
