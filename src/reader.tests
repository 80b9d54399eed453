// Reads a card's phrases back, for the tests of the text and the picture. It shares no code with
// the modules that write them.
import scan
import ./serials { Range }
import ./trail { Branch, Stop }

pub fn number(text: Str) -> Int { text.to_int() else panic("'{text}' isn't a number") }

pub fn ranges_named(heading: Str) -> List<Range> {
  if heading == "All serials" { return [serials.every_serial] }
  if heading.strip_prefix("Serial ") is some(only) { return [range_named(only)] }

  list = heading.strip_prefix("Serials ") else panic("'{heading}' names no serials")
  list.split_text(" and ").map(range_named)
}

pub fn job_ranges(title: Str) -> List<Range> {
  if title == "Job for all serials" { return [serials.every_serial] }

  rest = title.strip_prefix("Job for serial") else panic("'{title}' isn't a job's title")
  ranges_named("Serial{rest}")
}

// Returns what a job with this many plans should say before the first of them.
pub fn notices_for(plans: Int) -> List<Text> {
  if plans == 1 { return [] }
  ["{plans} plans for different serials. Pick and order for just one of them."]
}

fn range_named(phrase: Str) -> Range {
  match phrase.words().list() {
    ["up", "to", last] => Range { first: 0, last: number(last) }
    ["from", first] => Range { first: number(first), last: Int.max_value() }
    [first, "to", last] => Range { first: number(first), last: number(last) }
    else => Range { first: number(phrase), last: number(phrase) }
  }
}

// Returns the words that should lead to the branch at `index` of a fork.
pub fn link_words(branch: Branch, index: Int) -> Text {
  verb = ["replaced by", "swaps with", "contains"][Int(branch.kind)]
  if index == 0 { verb } else if branch.is_share { "and {verb}" } else { "or {verb}" }
}

pub fn has_enough(stop: Stop) -> Bool {
  (stop.route_total else stop.need.to_int()) is some(need) and need <= stop.stock
}

// Checks each number and note in a phrase such as "need 4 (6 in all), only 2 in stock, see above".
pub fn check_status(status: Str, stop: Stop) {
  expect (status == "doesn't fit these serials") == (stop.onward is :wrong_serial)
  if stop.onward is :wrong_serial { return }

  var words = scan.new(status)
  expect words.eat("need {stop.need}")
  if stop.route_total is some(total) { expect words.eat(" ({total} in all)") }
  if stop.onward is :loops_back {
    expect words.rest == ", loops back"
    return
  }

  ordered = stop.on_order.sum(item => item.quantity)
  if ordered > 0 {
    expect words.eat(", {stop.stock - ordered} in stock + {ordered} to order")
  } else if stop.stock > 0 {
    expect words.eat(", ") and words.eat("only ") == not has_enough(stop)
    expect words.eat("{stop.stock} in stock")
  }

  expect words.eat(", none in stock") == (stop.stock == 0 and stop.onward is :branches([]))
  expect words.eat(", can't be supplied") == (stop.is_lacking and stop.onward is :shown_above)
  expect words.eat(", see above") == (stop.onward is :shown_above)
  expect words.is_at_end()
}
