// A card or a job as plain text.
import printf
import ./bands { Band }
import ./card { Card }
import ./catalog { Catalog, Item }
import ./job { Job }
import ./plan { Plan }
import ./serials { Range }
import ./trail { Standing, Stop }
import ./wording

pub fn of_card(catalog: Catalog, card: Card) -> Text {
  var text = "{described(catalog, card.part)}\n"
  for Band { ranges, content: trail } in card.bands {
    text.add("\n{wording.serials_of(ranges)}\n")
    if trail.picks.is_empty() { text.add("  {wording.no_route}\n") }
    add_list(edit text, catalog, wording.pick, trail.picks)
    add_stop(edit text, trail.start, "", 1)
  }

  text
}

pub fn of_job(catalog: Catalog, job: Job) -> Text {
  plans = job.plans.map(band => of_plan(catalog, band.ranges, band.content)).join("\n")
  if wording.job_notice(job.plans.size) is some(notice) { "{notice}\n\n{plans}" } else { plans }
}

fn of_plan(catalog: Catalog, ranges: [Range], plan: Plan) -> Text {
  var text = "{wording.job_title(ranges)}\n"
  add_list(edit text, catalog, wording.pick, plan.picks)
  add_list(edit text, catalog, wording.order, plan.order)
  add_list(edit text, catalog, wording.left_out, plan.left_out)
  for start in plan.trails { add_stop(edit text, start, "", 1) }
  text
}

fn add_list(edit text: Text, catalog: Catalog, verb: Str, items: [Item]) {
  for item in items {
    text.add("  {verb} {item.quantity} x {described(catalog, item.part)}\n")
  }
}

fn described(catalog: Catalog, part: Str) -> Text {
  description = catalog.descriptions.get(part) else return part
  "{part}  {printf.replace_control_chars(description)}"
}

table mark(standing: Standing) -> Str {
  :chosen => "*"
  :open   => "o"
  :dead   => "-"
}

fn add_line(edit text: Text, depth: Int, standing: Standing, words: Str) {
  text.add("{"  ".repeat(depth)}{mark(standing)} {words}\n")
}

fn add_stop(edit text: Text, stop: Stop, lead: Str, depth: Int) {
  quantity = if stop.quantity == 1 { "" } else { "{stop.quantity} x " }
  parts = ([stop.part] + stop.equivalents).join(" = ")
  add_line(edit text, depth, stop.standing, "{lead}{quantity}{parts}: {wording.status(stop)}")

  for index, branch in stop.branches() {
    link = wording.link(branch, index)
    if branch.stops is [only] {
      add_stop(edit text, only, "{link} ", depth + 1)
    } else {
      note = if branch.is_contested { " ({wording.contested})" } else { "" }
      add_line(edit text, depth + 1, branch.standing, "{link} all of{note}")
      for next in branch.stops { add_stop(edit text, next, "", depth + 2) }
    }
  }
}
