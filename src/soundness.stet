// What it means for a trail to be right at a serial. Only claims use this module.
import ./catalog { Catalog, Item, PartNumber, Rule }
import ./route { Route, suits }
import ./serials { covers }
import ./trail { Branch, Stop, Trail }

// Whether the trail starts from one `start`, and either highlights nothing and picks nothing, or
// has the highlight and the picks of a route that's valid at this serial.
pub spec fn is_sound(catalog: Catalog, start: Str, serial: Int, trail: Trail) -> Bool {
  if trail.start.part != start or trail.start.need.value() != 1 { return false }
  if trail.start.standing is not :chosen {
    return trail.picks.size == 0 and is_traced(catalog, Map(), trail.start)
  }

  any checked: Route {
    route.is_valid(catalog, start, serial, checked)
      and lists_picks(trail.picks, checked)
      and is_traced(catalog, checked.taken, trail.start)
  }
}

// Whether `picks` has each of the route's picks once, and nothing else.
pub spec fn lists_picks(picks: [Item], checked: Route) -> Bool {
  picks.size == checked.picks.size
    and (every pick in picks { checked.picks.get(pick.part) == pick.quantity })
    and every part, _ in checked.picks {
      any pick in picks { pick.part == part }
    }
}

// Whether each branch from `stop` on shows a rule, and the highlight has no gap and leaves out no
// part of a kit. `taken` is how many times the route takes each rule.
pub spec fn is_traced(catalog: Catalog, taken: Map<Size, Int>, stop: Stop) -> Bool {
  :branches(all) = stop.onward else return true
  every branch in all {
    (branch.standing is not :chosen or stop.standing is :chosen)
      and (any index, rule in catalog.rules {
        leaves(rule, stop) and shows(branch, rule) and is_in_step(branch, taken.get(index) else 0)
      })
      and every next in branch.stops {
        next.standing == branch.standing and is_traced(catalog, taken, next)
      }
  }
}

pub spec fn leaves(rule: Rule, stop: Stop) -> Bool {
  rule.old_part == stop.part or stop.equivalents.has(rule.old_part)
}

pub spec fn shows(branch: Branch, rule: Rule) -> Bool {
  branch.kind == rule.kind
    and branch.stops.size == rule.items.size
    and every at, item in rule.items {
      branch.stops[at].part == item.part and branch.stops[at].quantity == item.quantity
    }
}

// A branch is only highlighted if the route takes it, and then its needs are exact.
pub spec fn is_in_step(branch: Branch, times: Int) -> Bool {
  branch.standing is not :chosen
    or times > 0 and every next in branch.stops { next.need.value() == times * next.quantity }
}

// Whether every highlighted part from `stop` on fits this serial, and every highlighted branch
// shows a rule that holds there. This doesn't mention routes, so it can't share their mistakes.
pub spec fn highlight_suits(catalog: Catalog, serial: Int, stop: Stop) -> Bool {
  if stop.standing is :chosen and not suits(catalog, stop.part, serial) { return false }
  :branches(all) = stop.onward else return true
  every branch in all {
    (branch.standing is not :chosen or any rule in catalog.rules {
      leaves(rule, stop)
        and shows(branch, rule)
        and covers(rule.serials.ranges, serial)
        and suits(catalog, rule.old_part, serial)
    }) and every next in branch.stops { highlight_suits(catalog, serial, next) }
  }
}

pub proof fn sound_trail_suits(catalog: Catalog, start: Str, serial: Int, trail: Trail) {
  require is_sound(catalog, start, serial, trail)
  claim highlight_suits(catalog, serial, trail.start)

  if trail.start.standing is :chosen {
    prove every checked: Route {
      if route.is_valid(catalog, start, serial, checked)
          and is_traced(catalog, checked.taken, trail.start) {
        highlight_suits(catalog, serial, trail.start)
      }
    } by {
      route.start_suits(catalog, start, serial, checked)
      prove every index, rule in catalog.rules {
        if (checked.taken.get(index) else 0) > 0 { rule_suits(catalog, serial, rule) }
      } by {
        route.takes_only_what_suits(catalog, start, serial, checked, index)
      }

      traced_stop_suits(catalog, serial, checked.taken, trail.start)
    }
  }
}

spec fn rule_suits(catalog: Catalog, serial: Int, rule: Rule) -> Bool {
  covers(rule.serials.ranges, serial)
    and suits(catalog, rule.old_part, serial)
    and every item in rule.items { suits(catalog, item.part, serial) }
}

proof fn traced_stop_suits(catalog: Catalog, serial: Int, taken: Map<Size, Int>, stop: Stop) {
  require is_traced(catalog, taken, stop)
  require stop.standing is not :chosen or suits(catalog, stop.part, serial)
  require every index, rule in catalog.rules {
    if (taken.get(index) else 0) > 0 { rule_suits(catalog, serial, rule) }
  }

  claim highlight_suits(catalog, serial, stop)

  if stop.onward is :branches(all) {
    prove every branch in all {
      every next in branch.stops { highlight_suits(catalog, serial, next) }
    } by {
      traced_stop_suits(catalog, serial, taken, next)
    }
  }
}

pub proof fn stays_sound(
  catalog: Catalog,
  start: Str,
  ahead: Set<PartNumber>,
  a: Int,
  b: Int,
  trail: Trail,
) {
  require ahead.has(start), route.is_closed(catalog, ahead), route.are_alike(catalog, ahead, a, b)
  require is_sound(catalog, start, a, trail)
  claim is_sound(catalog, start, b, trail)

  prove every checked: Route {
    if route.is_valid(catalog, start, a, checked) { route.is_valid(catalog, start, b, checked) }
  } by {
    route.stays_valid(catalog, start, ahead, a, b, checked)
  }
}

pub proof fn picks_are_ahead(
  catalog: Catalog,
  start: Str,
  ahead: Set<PartNumber>,
  serial: Int,
  trail: Trail,
) {
  require ahead.has(start), route.is_closed(catalog, ahead), is_sound(catalog, start, serial, trail)
  claim every pick in trail.picks { ahead.has(pick.part) }

  prove every checked: Route {
    every part, _ in checked.picks {
      if route.is_valid(catalog, start, serial, checked) { ahead.has(part) }
    }
  } by {
    if not ahead.has(part) {
      route.never_goes_backward(catalog, start, serial, checked.steps, ahead, part)
    }
  }
}
