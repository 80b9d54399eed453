// A route from one old part to stock. The only way to make one is to follow its steps against the
// catalog, so a mistake in the search can't put a wrong route on a card.
import ./catalog { Catalog, PartNumber, Quantity, Rule }
import ./serials { covers }

// Exchanges `times` of a rule's old part for that many sets of its items.
pub data Step { rule: Size, times: Quantity }

pub type Route {
  // How many of each part to take from stock.
  pub readonly picks: Map<PartNumber, Int>,
  // How many times the steps take each rule, by its index.
  pub readonly taken: Map<Size, Int>,
  pub readonly steps: ProofOnly<List<Step>>,
}

pub fn Route.picked(self, part: Str) -> Int { @picks.get(part) else 0 }

pub fn Route.times_taken(self, rule: Size) -> Int { @taken.get(rule) else 0 }

pub spec fn times_in(steps: [Step], rule: Int) -> Int {
  steps.sum(step => if step.rule == rule { step.times } else { 0 })
}

// How many of `part` are needed after `steps`, when one `start` was needed before them.
pub spec fn needed(catalog: Catalog, start: Str, steps: [Step], part: Str) -> Int {
  step = steps.last() else return if part == start { 1 } else { 0 }
  before = needed(catalog, start, steps[..steps.size - 1], part)
  rule = catalog.rules.get(step.rule) else return before
  before
    - (if rule.old_part == part { step.times } else { 0 })
    + step.times * in_one_set(rule, part)
}

pub spec fn in_one_set(rule: Rule, part: Str) -> Int {
  claim result >= 0
  claim (result > 0) == any item in rule.items { item.part == part }

  rule.items.sum(item => if item.part == part { item.quantity } else { 0 })
}

pub spec fn suits(catalog: Catalog, part: Str, serial: Int) -> Bool {
  if catalog.restrictions.get(part) is some(serials) {
    covers(serials.ranges, serial)
  } else {
    true
  }
}

// Whether each step uses a rule that holds at this serial, on parts that are needed by then.
pub spec fn can_follow(catalog: Catalog, start: Str, serial: Int, steps: [Step]) -> Bool {
  step = steps.last() else return true
  earlier = steps[..steps.size - 1]
  rule = catalog.rules.get(step.rule) else return false
  can_follow(catalog, start, serial, earlier)
    and covers(rule.serials.ranges, serial)
    and suits(catalog, rule.old_part, serial)
    and step.times <= needed(catalog, start, earlier, rule.old_part)
}

// Whether the route's steps can be followed from one `start`, and end in stock.
pub spec fn is_valid(catalog: Catalog, start: Str, serial: Int, route: Route) -> Bool {
  can_follow(catalog, start, serial, route.steps)
    and (every rule: Size {
      (route.taken.get(rule) else 0) == times_in(route.steps, rule)
    })
    // The picks are exactly what's needed at the end.
    and (every part: Text {
      (route.picks.get(part) else 0) == needed(catalog, start, route.steps, part)
    })
    // Each pick fits the appliance, and there's enough of it.
    and every part, count in route.picks {
      suits(catalog, part, serial) and 0 < count <= (catalog.stock.get(part) else 0)
    }
}

// Returns the route that `steps` make for one `start`, or none if they break a rule or end short of
// stock.
pub fn follow(catalog: Catalog, start: Str, serial: Int, steps: [Step]) -> Route? {
  claim if result is some(route) {
    route.steps == steps and is_valid(catalog, start, serial, route)
  }

  var needs = Map<PartNumber, Int>(), taken = Map<Size, Int>()
  needs[start] = 1
  for at, step in steps {
    invariant can_follow(catalog, start, serial, steps[..at])
    invariant every part: Text {
      (needs.get(part) else 0) == needed(catalog, start, steps[..at], part)
    }

    invariant every index: Size { (taken.get(index) else 0) == times_in(steps[..at], index) }

    rule = try catalog.rules.get(step.rule)
    if not rule.serials.allows(serial) or not catalog.fits(rule.old_part, serial) { return none }
    if (needs.get(rule.old_part) else 0) < step.times { return none }
    exchange(edit needs, rule, step.times)
    taken.get_or_insert(step.rule, 0) += step.times
  }

  needs.retain((_, count) => count != 0)
  for part, count in needs {
    if not catalog.fits(part, serial) or not 0 < count <= catalog.stock_of(part) { return none }
  }

  Route { picks: needs, taken, steps: proof_only(steps) }
}

// Gives up `times` of the rule's old part, for that many sets of its items.
pub fn exchange(edit needs: Map<PartNumber, Int>, rule: Rule, times: Int) {
  claim every part: Text {
    (needs.get(part) else 0)
      == ((old needs).get(part) else 0)
        - (if rule.old_part == part { times } else { 0 })
        + times * in_one_set(rule, part)
  }

  needs.get_or_insert(rule.old_part, 0) -= times
  spec before = needs
  for at, item in rule.items {
    invariant every part: Text {
      (needs.get(part) else 0)
        == (before.get(part) else 0)
          + times * rule.items[..at].sum(each => if each.part == part { each.quantity } else { 0 })
    }

    needs.get_or_insert(item.part, 0) += times * item.quantity
  }
}

// No route goes backward. Take any set of parts that holds `start`, and that no rule leads out of
// at this serial. Then nothing outside that set is ever needed.
pub proof fn never_goes_backward(
  catalog: Catalog,
  start: Str,
  serial: Int,
  steps: [Step],
  ahead: Set<PartNumber>,
  part: Str,
) {
  require can_follow(catalog, start, serial, steps), ahead.has(start), not ahead.has(part)
  require every rule in catalog.rules {
    if ahead.has(rule.old_part) and covers(rule.serials.ranges, serial) {
      every item in rule.items { ahead.has(item.part) }
    }
  }

  claim needed(catalog, start, steps, part) == 0

  if steps.last() is some(step) and catalog.rules.get(step.rule) is some(rule) {
    earlier = steps[..steps.size - 1]
    never_goes_backward(catalog, start, serial, earlier, ahead, part)
    if not ahead.has(rule.old_part) {
      never_goes_backward(catalog, start, serial, earlier, ahead, rule.old_part)
    }
  }
}

// How many of `part` the steps exchange for something else.
pub spec fn exchanged(catalog: Catalog, steps: [Step], part: Str) -> Int {
  claim result >= 0

  step = steps.last() else return 0
  is_exchanged = catalog.rules.get(step.rule) is some(rule) and rule.old_part == part
  exchanged(catalog, steps[..steps.size - 1], part) + if is_exchanged { step.times } else { 0 }
}

// No kit comes with a part missing. All that the step `at` calls for is either needed at the end,
// and so picked, or is exchanged by a step of its own.
pub proof fn no_kit_is_short(catalog: Catalog, start: Str, steps: [Step], at: Size, part: Str) {
  require at < steps.size, steps[at].rule < catalog.rules.size
  claim needed(catalog, start, steps, part) + exchanged(catalog, steps, part)
    >= steps[at].times * in_one_set(catalog.rules[steps[at].rule], part)

  earlier = steps[..steps.size - 1]
  if at < earlier.size { no_kit_is_short(catalog, start, earlier, at, part) }
}

// A rule that a route takes holds at its serial, and its old part and all its items fit there.
pub proof fn takes_only_what_suits(
  catalog: Catalog,
  start: Str,
  serial: Int,
  route: Route,
  index: Size,
) {
  require is_valid(catalog, start, serial, route), index < catalog.rules.size
  require (route.taken.get(index) else 0) > 0
  claim covers(catalog.rules[index].serials.ranges, serial)
  claim suits(catalog, catalog.rules[index].old_part, serial)
  claim every item in catalog.rules[index].items { suits(catalog, item.part, serial) } by {
    unsuited_part_stays(catalog, start, serial, route.steps, item.part)
  }

  step_suits(catalog, start, serial, route.steps, index)
}

pub proof fn start_suits(catalog: Catalog, start: Str, serial: Int, route: Route) {
  require is_valid(catalog, start, serial, route)
  claim suits(catalog, start, serial)

  unsuited_part_stays(catalog, start, serial, route.steps, start)
}

proof fn step_suits(catalog: Catalog, start: Str, serial: Int, steps: [Step], index: Size) {
  require can_follow(catalog, start, serial, steps)
  claim if times_in(steps, index) > 0 {
    catalog.rules.get(index) is some(rule)
      and covers(rule.serials.ranges, serial)
      and suits(catalog, rule.old_part, serial)
  }

  if steps.size > 0 {
    step_suits(catalog, start, serial, steps[..steps.size - 1], index)
  }
}

// A part that doesn't fit can't be exchanged, so once it's called for, it's needed to the end.
proof fn unsuited_part_stays(catalog: Catalog, start: Str, serial: Int, steps: [Step], part: Str) {
  require can_follow(catalog, start, serial, steps)
  claim suits(catalog, part, serial)
    or needed(catalog, start, steps, part) >= if part == start { 1 } else { 0 }
  claim every index, rule in catalog.rules {
    if times_in(steps, index) > 0 and in_one_set(rule, part) > 0 {
      suits(catalog, part, serial) or needed(catalog, start, steps, part) > 0
    }
  }

  if steps.size > 0 {
    unsuited_part_stays(catalog, start, serial, steps[..steps.size - 1], part)
  }
}

// Whether no rule leads out of `parts`, at any serial.
pub spec fn is_closed(catalog: Catalog, parts: Set<PartNumber>) -> Bool {
  every rule in catalog.rules {
    if parts.has(rule.old_part) {
      every item in rule.items { parts.has(item.part) }
    }
  }
}

// Whether no restriction on `parts` or on their rules tells the serials `a` and `b` apart.
pub spec fn are_alike(catalog: Catalog, parts: Set<PartNumber>, a: Int, b: Int) -> Bool {
  (every part in parts { suits(catalog, part, a) == suits(catalog, part, b) })
    and every rule in catalog.rules {
      if parts.has(rule.old_part) {
        covers(rule.serials.ranges, a) == covers(rule.serials.ranges, b)
      }
    }
}

// A route that's valid at one serial is valid at any other that's alike for all the parts ahead.
pub proof fn stays_valid(
  catalog: Catalog,
  start: Str,
  ahead: Set<PartNumber>,
  a: Int,
  b: Int,
  route: Route,
) {
  require ahead.has(start), is_closed(catalog, ahead), are_alike(catalog, ahead, a, b)
  require is_valid(catalog, start, a, route)
  claim is_valid(catalog, start, b, route)

  can_still_follow(catalog, start, ahead, a, b, route.steps)
  prove every part, _ in route.picks { ahead.has(part) } by {
    if not ahead.has(part) {
      never_goes_backward(catalog, start, a, route.steps, ahead, part)
    }
  }
}

proof fn can_still_follow(
  catalog: Catalog,
  start: Str,
  ahead: Set<PartNumber>,
  a: Int,
  b: Int,
  steps: [Step],
) {
  require ahead.has(start), is_closed(catalog, ahead), are_alike(catalog, ahead, a, b)
  require can_follow(catalog, start, a, steps)
  claim can_follow(catalog, start, b, steps)

  if steps.last() is some(step) and catalog.rules.get(step.rule) is some(rule) {
    earlier = steps[..steps.size - 1]
    can_still_follow(catalog, start, ahead, a, b, earlier)
    if not ahead.has(rule.old_part) {
      never_goes_backward(catalog, start, a, earlier, ahead, rule.old_part)
    }
  }
}
