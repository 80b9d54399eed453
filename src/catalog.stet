// What the warranty staff have said about each part.
import ./serials { Restriction, covers }

// In upper case, so that two spellings can't be taken for two parts.
pub type PartNumber = Text
pub type Quantity = Int where it >= 1

pub data Item { part: PartNumber, quantity: Quantity = 1 }

pub type Items = List<Item> where it.size > 0

pub type Kind = replacement | interchange | kit_contents

// One `old_part` can be supplied by all of `items` together. A rule only ever runs that way, so an
// interchangeable pair is two rules.
pub data Rule { kind: Kind, old_part: PartNumber, items: Items, serials: Restriction, line: Int }

pub fn Rule.parts(self) -> List<PartNumber> { @items.map(item => item.part) }

// Whether the rule gives one part for one, as a rule between true equivalents does.
pub fn Rule.is_one_for_one(self) -> Bool {
  @kind is not :kit_contents and @items.size == 1 and @items[0].quantity == 1
}

// The total stock is below this, so a need that's too large for an Int can never be met.
pub const more_than_any_stock = Int.max_value()

pub type Catalog {
  pub readonly rules: List<Rule> = [],
  pub readonly parts: Set<PartNumber> = Set(),
  pub readonly descriptions: Map<PartNumber, Text> = Map(),
  pub readonly stock: Map<PartNumber, Int> = Map(),
  pub readonly total_stock: Int = 0,
  // How much of `stock` is still to be ordered. Only a job's copy of the catalog has any.
  pub readonly on_order: Map<PartNumber, Int> = Map(),
  // The parts that only fit some serials.
  pub readonly restrictions: Map<PartNumber, Restriction> = Map(),
  // The indexes of each old part's rules, in the order that they were given.
  rules_by_part: Map<PartNumber, List<Size>> = Map(),
}
  // Each rule is filed under its old part, and under no other.
  claim every part, indexes in @rules_by_part {
    every index in indexes { index < @rules.size and @rules[index].old_part == part }
  }

  claim every index, rule in @rules {
    @rules_by_part.get(rule.old_part) is some(indexes) and indexes.has(index)
  }

  claim @total_stock == @stock.values().sum() and @total_stock < more_than_any_stock
  claim every _, count in @stock { count >= 0 }

  // Stock of a kit's own number, or a second list of contents, would supply it with a part missing.
  claim every rule in @rules {
    if rule.kind is :kit_contents { not @stock.has(rule.old_part) }
  }

  claim every later, rule in @rules {
    every earlier in 0..later { not are_rival_lists(@rules[earlier], rule) }
  }

// Whether both rules give the contents of the same kit, for some serial that they share.
spec fn are_rival_lists(a: Rule, b: Rule) -> Bool {
  a.kind is :kit_contents
    and b.kind is :kit_contents
    and a.old_part == b.old_part
    and any serial: Int {
      covers(a.serials.ranges, serial) and covers(b.serials.ranges, serial)
    }
}

// The ways that a new fact can clash with those before it.
pub table Conflict | message: Str {
  described_twice  | "this part already has a description"
  stocked_twice    | "this part already has a stock count"
  restricted_twice | "this part already has an 'only' line (join its ranges with 'or')"
  listed_twice     | "this kit already has contents for some of these serials"
  stocked_kit      | "a kit can't have a stock count, since it's available when all its parts are"
  replaces_itself  | "a part can't replace itself"
  too_much_stock   | "the total stock is too large to count"
}

pub fn Catalog.new() -> Catalog { Catalog {} }

pub fn Catalog.describe(edit self, part: Str, description: Str) {
  if @descriptions.has(part) { fail Conflict.described_twice }
  @parts.add(part)
  @descriptions[part] = description
}

pub fn Catalog.add_stock(edit self, part: Str, count: Int) {
  require count >= 0

  if @stock.has(part) { fail Conflict.stocked_twice }
  if @is_kit(part) { fail Conflict.stocked_kit }
  if count >= more_than_any_stock - @total_stock { fail Conflict.too_much_stock }
  @parts.add(part)
  @stock[part] = count
  @total_stock += count
}

// Counts `item` as stock, as it will be once it has come.
pub fn Catalog.add_order(edit self, item: Item) {
  if @is_kit(item.part) { fail Conflict.stocked_kit }
  if item.quantity >= more_than_any_stock - @total_stock { fail Conflict.too_much_stock }
  @stock[item.part] = @stock_of(item.part) + item.quantity
  @total_stock += item.quantity
  @on_order.get_or_insert(item.part, 0) += item.quantity
}

// This doesn't add to `parts`, so that a mistyped number can be told from a real one.
pub fn Catalog.restrict(edit self, part: Str, serials: Restriction) {
  if @restrictions.has(part) { fail Conflict.restricted_twice }
  @restrictions[part] = serials
}

pub fn Catalog.add_rule(edit self, take rule: Rule) {
  claim @rules == if succeeds { old @rules + [old rule] } else { old @rules }

  if rule.is_one_for_one() and rule.items[0].part == rule.old_part { fail Conflict.replaces_itself }
  if rule.kind is :kit_contents {
    if @stock.has(rule.old_part) { fail Conflict.stocked_kit }

    // Two lists for one serial would be taken as a choice, when the author may have meant both.
    for index in @rules_of(rule.old_part) {
      earlier = @rules[index]
      if earlier.kind is :kit_contents and earlier.serials.overlaps(rule.serials) {
        fail Conflict.listed_twice
      }
    }
  }

  @parts.add(rule.old_part)
  @parts.extend(rule.parts())
  @rules_by_part.get_or_insert(rule.old_part, []).push(@rules.size)
  @rules.push(rule)
}

// Returns the indexes of the rules that lead away from `part`, at any serial.
pub fn Catalog.rules_of(self, part: Str) -> [Size] {
  claim every index in result { index < @rules.size and @rules[index].old_part == part }
  claim every index, rule in @rules {
    if rule.old_part == part { result.has(index) }
  }

  if @rules_by_part.get(part) is some(indexes) { indexes } else { [] }
}

pub fn Catalog.stock_of(self, part: Str) -> Int { @stock.get(part) else 0 }

pub fn Catalog.order_of(self, parts: [PartNumber]) -> List<Item> {
  parts.filter_map(part => @on_order.get(part).map(quantity => Item { part, quantity }))
}

pub fn Catalog.fits(self, part: Str, serial: Int) -> Bool {
  if @restrictions.get(part) is some(serials) { serials.allows(serial) } else { true }
}

fn Catalog.has_rule(self, part: Str, kind: Kind) -> Bool {
  @rules_of(part).any(index => @rules[index].kind == kind)
}

fn Catalog.is_kit(self, part: Str) -> Bool { @has_rule(part, :kit_contents) }

pub fn Catalog.can_order(self, part: Str, serial: Int) -> Bool {
  @fits(part, serial) and not @is_kit(part) and not @has_rule(part, :replacement)
}

fn Catalog.is_old(self, part: Str) -> Bool {
  @has_rule(part, :replacement) or (@has_rule(part, :interchange) and @stock_of(part) == 0)
}

// Returns the parts that get a card, in order of their numbers.
pub fn Catalog.old_parts(self) -> List<PartNumber> {
  @parts.keys().filter(part => @is_old(part)).sorted()
}
