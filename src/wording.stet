// The phrases that the picture and the text have in common.
import ./catalog { Kind }
import ./serials { Range }
import ./trail { Branch, Stop }

// What to do with the parts in each kind of list.
pub const pick = "Pick"
pub const order = "Order"
pub const left_out = "Can't supply"

pub const no_route = "No route to stock"
pub const contested = "not enough stock for all of these together"

pub fn job_title(ranges: [Range]) -> Text { "Job for {serials_of(ranges).lower_ascii()}" }

// Returns what a job with this many plans says before the first, so that nobody fills them all.
pub fn job_notice(plans: Int) -> Text? {
  if plans == 1 { return none }
  "{plans} plans for different serials. Pick and order for just one of them."
}

pub fn serials_of(ranges: [Range]) -> Text {
  if ranges == [serials.every_serial] { return "All serials" }
  if ranges is [only] and only.first == only.last { return "Serial {only.first}" }

  "Serials {ranges.map(in_words).join(" and ")}"
}

fn in_words(range: Range) -> Text {
  Range { first, last } = range
  if first == last { return "{first}" }
  if first == 0 { return "up to {last}" }
  if last == serials.last_serial { return "from {first}" }

  "{first} to {last}"
}

// Names the branch at `index` among those that leave one stop.
pub fn link(branch: Branch, index: Int) -> Text {
  lead = if index == 0 { "" } else if branch.is_share { "and " } else { "or " }
  "{lead}{verb(branch.kind)}"
}

table verb(kind: Kind) -> Str {
  :replacement  => "replaced by"
  :interchange  => "swaps with"
  :kit_contents => "contains"
}

// Returns a phrase such as "need 4, only 2 in stock".
pub fn status(stop: Stop) -> Text {
  total = if stop.route_total is some(count) { " ({count} in all)" } else { "" }
  need = "need {stop.need}{total}"
  stocked = if stop.stock == 0 { need } else { "{need}, {stock_of(stop)}" }
  match stop.onward {
    :wrong_serial => "doesn't fit these serials"
    :loops_back => "{need}, loops back"
    :shown_above if stop.is_lacking => "{stocked}, can't be supplied, see above"
    :shown_above => "{stocked}, see above"
    :branches([]) if stop.stock == 0 => "{need}, none in stock"
    :branches(_) => stocked
  }
}

fn stock_of(stop: Stop) -> Text {
  ordered = stop.on_order.sum(item => item.quantity)
  if ordered > 0 {
    return "{stop.stock - ordered} in stock + {ordered} to order"
  }

  if stop.is_in_stock() { "{stop.stock} in stock" } else { "only {stop.stock} in stock" }
}
