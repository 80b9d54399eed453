// A card or a job as plain text.
import printf
import ./bands { Band }
import ./card { Card }
import ./catalog { Catalog, Item }
import ./job { Job }
import ./trail { Standing, Stop }
import ./wording

pub fn outline(catalog: Catalog, card: Card) -> Text {
  var text = "{described(catalog, card.part)}\n"
  for band in card.bands {
    text.add("\n{wording.serials_of(band.ranges)}\n")
    if band.content.picks.is_empty() { text.add("  {wording.no_route}\n") }
    add_list(edit text, catalog, wording.pick, band.content.picks)
    add_stop(edit text, band.content.start, "", 1)
  }

  text
}

pub fn of_job(catalog: Catalog, bands: [Band<Job>]) -> Text {
  plans = bands.map(band => of_job_band(catalog, band)).join("\n")
  if wording.job_notice(bands.size) is some(notice) { "{notice}\n\n{plans}" } else { plans }
}

fn of_job_band(catalog: Catalog, band: Band<Job>) -> Text {
  Band { ranges, content: job } = band
  var text = "{wording.job_title(ranges)}\n"
  add_list(edit text, catalog, wording.pick, job.picks)
  add_list(edit text, catalog, wording.order, job.order)
  add_list(edit text, catalog, wording.left_out, job.left_out)
  for start in job.trails { add_stop(edit text, start, "", 1) }
  text
}

fn add_list(edit text: Text, catalog: Catalog, verb: Str, items: [Item]) {
  for item in items {
    text.add("  {verb} {item.quantity} x {described(catalog, item.part)}\n")
  }
}

fn described(catalog: Catalog, part: Str) -> Text {
  description = catalog.descriptions.get(part) else return part
  "{part}  {printf.replace_control_chars(description)}"
}

table mark(standing: Standing) -> Str {
  :chosen => "*"
  :open   => "o"
  :dead   => "-"
}

fn add_line(edit text: Text, depth: Int, standing: Standing, words: Str) {
  text.add("{"  ".repeat(depth)}{mark(standing)} {words}\n")
}

fn add_stop(edit text: Text, stop: Stop, lead: Str, depth: Int) {
  quantity = if stop.quantity == 1 { "" } else { "{stop.quantity} x " }
  parts = ([stop.part] + stop.equivalents).join(" = ")
  add_line(edit text, depth, stop.standing, "{lead}{quantity}{parts}: {wording.status(stop)}")

  for index, branch in stop.branches() {
    link = wording.link(branch, index)
    if branch.stops is [only] {
      add_stop(edit text, only, "{link} ", depth + 1)
    } else {
      note = if branch.is_contested { " ({wording.contested})" } else { "" }
      add_line(edit text, depth + 1, branch.standing, "{link} all of{note}")
      for next in branch.stops { add_stop(edit text, next, "", depth + 2) }
    }
  }
}
