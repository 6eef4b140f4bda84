// Why the items can be reordered and bundled, and the room trimmed, without changing `best_of`.

part of hindsight

// An item can be decided last, wherever it stands.
proof fn item_can_go_last(before: [Item], item: Item, after: [Item], room: Int) {
  claim best_of(before + [item] + after, room) == best_of(before + after + [item], room)

  if after.last() is some(last) {
    rest = after[..after.size - 1]
    item_can_go_last(before, item, rest, room)
    item_can_go_last(before, item, rest, room - last.amount)
  }
}

proof fn order_is_ignored(a: [Item], b: [Item], room: Int) {
  require is_permutation(a, b)

  claim best_of(a, room) == best_of(b, room)

  if a.last() is some(last) {
    if b.find(last) is some(at) {
      rest = a[..a.size - 1]
      others = b[..at] + b[at + 1..]
      item_can_go_last(b[..at], last, b[at + 1..], room)
      order_is_ignored(rest, others, room)
      order_is_ignored(rest, others, room - last.amount)
    }
  }
}

spec fn is_multiple(n: Int, factor: Int) -> Bool { factor > 0 and n % factor == 0 }

proof fn odd_end_is_unused(items: [Item], common: Int, count: Int, odd: Int) {
  require 0 <= odd < common and every item in items { is_multiple(item.amount, common) }

  claim best_of(items, count * common + odd) == best_of(items, count * common)

  if items.last() is some(last) {
    used = last.amount / common
    odd_end_is_unused(items[..items.size - 1], common, count, odd)
    odd_end_is_unused(items[..items.size - 1], common, count - used, odd)
  }
}

// Whether either list can stand for the other, in any room up to this much.
spec fn are_equivalent(a: [Item], b: [Item], room: Int) -> Bool {
  every less in 0..room + 1 { best_of(a, less) == best_of(b, less) }
}

spec fn with_copies(items: [Item], item: Item, count: Int) -> [Item] {
  claim result.size == items.size + max(count, 0)
  claim every other: Item {
    result.count_of(other) == items.count_of(other) + if other == item { max(count, 0) } else { 0 }
  }

  if count <= 0 { items } else { with_copies(items, item, count - 1) + [item] }
}

// The most that can be earned with just `used` copies of an item, and any of the other items.
spec fn best_using(items: [Item], item: Item, used: Int, room: Int) -> Int {
  best_of(items, room - used * item.amount) + used * item.amount * item.unit_value
}

proof fn any_number_can_be_used(items: [Item], item: Item, count: Int, used: Int, room: Int) {
  require 0 <= used <= count and used * item.amount <= room

  claim best_of(with_copies(items, item, count), room) >= best_using(items, item, used, room)

  if count > 0 {
    if used == 0 {
      any_number_can_be_used(items, item, count - 1, 0, room)
    } else {
      any_number_can_be_used(items, item, count - 1, used - 1, room - item.amount)
    }
  }
}

// How many of `count` copies a best choice uses.
spec fn copies_used(items: [Item], item: Item, count: Int, room: Int) -> Int {
  if count <= 0 { return 0 }
  fewer = with_copies(items, item, count - 1)
  if best_of(fewer + [item], room) == best_of(fewer, room) {
    copies_used(items, item, count - 1, room)
  } else {
    copies_used(items, item, count - 1, room - item.amount) + 1
  }
}

proof fn some_number_is_used(items: [Item], item: Item, count: Int, room: Int) {
  require count >= 0 and room >= 0

  spec used = copies_used(items, item, count, room)

  claim 0 <= used <= count and used * item.amount <= room
  claim best_of(with_copies(items, item, count), room) == best_using(items, item, used, room)

  if count > 0 {
    some_number_is_used(items, item, count - 1, room)
    if item.amount <= room {
      some_number_is_used(items, item, count - 1, room - item.amount)
    }
  }
}

// A bundle of `size` copies is as good as that many single ones, if it leaves no number of them
// that can't be made up.
proof fn bundle_leaves_no_gap(
  items: [Item],
  item: Item,
  count: Int,
  bundle: Item,
  size: Int,
  room: Int,
) {
  require 1 <= size <= count + 1 and room >= 0
  require bundle.amount == item.amount * size and bundle.unit_value == item.unit_value

  claim best_of(with_copies(items, item, count) + [bundle], room)
    == best_of(with_copies(items, item, count + size), room)

  // Whatever is chosen with the bundle can be chosen from single copies.
  some_number_is_used(items, item, count, room)
  any_number_can_be_used(items, item, count + size, copies_used(items, item, count, room), room)
  if bundle.amount <= room {
    beside = copies_used(items, item, count, room - bundle.amount)
    some_number_is_used(items, item, count, room - bundle.amount)
    any_number_can_be_used(items, item, count + size, beside + size, room)
  }

  // And the other way around.
  used = copies_used(items, item, count + size, room)
  some_number_is_used(items, item, count + size, room)
  if used <= count {
    any_number_can_be_used(items, item, count, used, room)
  } else {
    any_number_can_be_used(items, item, count, used - size, room - bundle.amount)
  }
}

proof fn bundle_stands_for_copies(
  bundles: [Item],
  items: [Item],
  item: Item,
  count: Int,
  bundle: Item,
  size: Int,
  room: Int,
) {
  require are_equivalent(bundles, with_copies(items, item, count), room) and 1 <= size <= count + 1
  require bundle.amount == item.amount * size and bundle.unit_value == item.unit_value

  claim are_equivalent(bundles + [bundle], with_copies(items, item, count + size), room)

  prove every less in 0..room + 1 {
    best_of(bundles + [bundle], less) == best_of(with_copies(items, item, count + size), less)
  } by {
    bundle_leaves_no_gap(items, item, count, bundle, size, less)
  }
}

// Copies beyond those that fit are of no use.
proof fn surplus_is_unused(items: [Item], item: Item, count: Int, room: Int) {
  require count >= 0 and room >= 0

  spec fitting = min(count, room / item.amount)

  claim are_equivalent(with_copies(items, item, fitting), with_copies(items, item, count), room)

  prove every less in 0..room + 1 {
    best_of(with_copies(items, item, fitting), less)
      == best_of(with_copies(items, item, count), less)
  } by {
    some_number_is_used(items, item, count, less)
    any_number_can_be_used(items, item, fitting, copies_used(items, item, count, less), less)
  }
}
