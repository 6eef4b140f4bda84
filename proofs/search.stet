// Why the search in `best_value` never drops the packing that leads to the best value.

part of hindsight

spec fn total_amount(items: [Item]) -> Int { items.sum(item => item.amount) }

spec fn total_value(items: [Item]) -> Int { items.sum(item => item.amount * item.unit_value) }

spec fn Undecided.size(self) -> Int { @packed.size + @left_out.size }

// Whether a packing can be made to fit and be worth `goal`, by changing only undecided items.
spec fn Undecided.reaches(self, spare: Int, value: Int, goal: Int) -> Bool {
  room = spare + @packed_amount
  room >= 0 and value - total_value(@packed) + best_of(@packed + @left_out, room) >= goal
}

spec fn Undecided.any_reaches(self, packings: [Packing], goal: Int) -> Bool {
  any packing in packings { @reaches(packing.spare, packing.value, goal) }
}

// Whether `after` is `before` with one more item decided, and `change` moves that item in or out.
spec fn is_decision(before: Undecided, after: Undecided, change: Packing) -> Bool {
  if change.spare < 0 {
    item = before.left_out.last() else return false
    after.packed == before.packed
      and after.left_out + [item] == before.left_out
      and change.spare == -item.amount
      and change.value == item.amount * item.unit_value
  } else {
    item = before.packed.last() else return false
    after.left_out == before.left_out
      and after.packed + [item] == before.packed
      and change.spare == item.amount
      and change.value == -item.amount * item.unit_value
  }
}

spec fn is_ordered(packings: [Packing]) -> Bool {
  every i, packing in packings {
    every j in 0..i { packings[j].spare > packing.spare }
  }
}

// Whether one of the packings has at least this much to spare, and this much value.
spec fn covers(packings: [Packing], spare: Int, value: Int) -> Bool {
  any packing in packings { packing.spare >= spare and packing.value >= value }
}

// Whether a packing is one of these, with or without the change.
spec fn comes_from(packing: Packing, packings: [Packing], change: Packing) -> Bool {
  any source in packings {
    packing == source
      or (packing.spare == source.spare + change.spare
        and packing.value == source.value + change.value)
  }
}

spec fn is_merge(merged: [Packing], packings: [Packing], change: Packing) -> Bool {
  (every packing in merged { comes_from(packing, packings, change) })
    and every packing in packings {
      covers(merged, packing.spare, packing.value)
        and covers(merged, packing.spare + change.spare, packing.value + change.value)
    }
}

// The first `plain` packings are merged as they were, and the first `changed` with the change.
spec fn is_merged_so_far(
  merged: [Packing],
  packings: [Packing],
  change: Packing,
  plain: Int,
  changed: Int,
) -> Bool {
  0 <= plain <= packings.size
    and 0 <= changed <= packings.size
    and is_ordered(merged)
    and (every packing in merged {
      comes_from(packing, packings, change)
        and (plain == packings.size or packing.spare >= packings[plain].spare)
        and (changed == packings.size or packing.spare >= packings[changed].spare + change.spare)
    })
    and (every i in 0..plain { covers(merged, packings[i].spare, packings[i].value) })
    and every i in 0..changed {
      covers(merged, packings[i].spare + change.spare, packings[i].value + change.value)
    }
}

proof fn more_room_is_no_worse(items: [Item], room: Int, more: Int) {
  require room <= more

  claim best_of(items, room) <= best_of(items, more)

  if items.last() is some(last) {
    more_room_is_no_worse(items[..items.size - 1], room, more)
    more_room_is_no_worse(items[..items.size - 1], room - last.amount, more - last.amount)
  }
}

proof fn everything_fits(packed: [Item], others: [Item], room: Int) {
  require total_amount(packed) <= room
  decreases packed.size + others.size

  claim best_of(packed + others, room) >= total_value(packed)

  if others.last() is some(last) {
    everything_fits(packed, others[..others.size - 1], room)
  } else if packed.last() is some(last) {
    everything_fits(packed[..packed.size - 1], others, room - last.amount)
  }
}

// Suppose that room could be bought and sold at a price that no packed item is below, and no other
// is above. Then no choice beats keeping what's packed, and selling the room that's left.
proof fn bound_by_price(packed: [Item], others: [Item], price: Int, room: Int) {
  require room >= 0 and price >= 0
  require every item in packed { item.unit_value >= price }
  require every item in others { item.unit_value <= price }
  decreases packed.size + others.size

  claim best_of(packed + others, room)
    <= total_value(packed) + (room - total_amount(packed)) * price

  if others.last() is some(last) {
    rest = others[..others.size - 1]
    bound_by_price(packed, rest, price, room)
    if last.amount <= room { bound_by_price(packed, rest, price, room - last.amount) }
  } else if packed.last() is some(last) {
    rest = packed[..packed.size - 1]
    bound_by_price(rest, others, price, room)
    if last.amount <= room { bound_by_price(rest, others, price, room - last.amount) }
  }
}

// A packing reaches a goal just if it does with the item left as it is, or with the item moved.
proof fn deciding_splits(
  before: Undecided,
  after: Undecided,
  change: Packing,
  spare: Int,
  value: Int,
  goal: Int,
) {
  require is_decision(before, after, change)

  claim before.reaches(spare, value, goal)
    == (after.reaches(spare, value, goal)
      or after.reaches(spare + change.spare, value + change.value, goal))

  room = spare + before.packed_amount
  if change.spare >= 0 {
    item = before.packed[before.packed.size - 1]
    item_can_go_last(after.packed, item, after.left_out, room)
  }
}

proof fn covering_keeps_goal(
  undecided: Undecided,
  packings: [Packing],
  spare: Int,
  value: Int,
  goal: Int,
) {
  require covers(packings, spare, value)

  claim if undecided.reaches(spare, value, goal) { undecided.any_reaches(packings, goal) }

  if packings.first_where(packing => packing.spare >= spare and packing.value >= value)
      is some(better) {
    more_room_is_no_worse(
      undecided.packed + undecided.left_out,
      spare + undecided.packed_amount,
      better.spare + undecided.packed_amount,
    )
  }
}

proof fn deciding_keeps_goal(
  before: Undecided,
  after: Undecided,
  change: Packing,
  packings: [Packing],
  merged: [Packing],
  goal: Int,
) {
  require is_decision(before, after, change) and is_merge(merged, packings, change)

  claim after.any_reaches(merged, goal) == before.any_reaches(packings, goal)

  prove every packing in packings {
    if before.reaches(packing.spare, packing.value, goal) { after.any_reaches(merged, goal) }
  } by {
    deciding_splits(before, after, change, packing.spare, packing.value, goal)
    covering_keeps_goal(after, merged, packing.spare, packing.value, goal)
  }

  prove every packing in packings {
    before.reaches(packing.spare, packing.value, goal)
      == (after.reaches(packing.spare, packing.value, goal)
        or after.reaches(packing.spare + change.spare, packing.value + change.value, goal))
  } by {
    deciding_splits(before, after, change, packing.spare, packing.value, goal)
  }
}

proof fn fitting_packings_are_choices(
  undecided: Undecided,
  packings: [Packing],
  room: Int,
  answer: Int,
) {
  require not undecided.any_reaches(packings, answer + 1) and undecided.is_in_range(packings, room)

  claim every packing in packings {
    if packing.spare >= 0 { packing.value <= answer and packing.value <= max_int }
  } by {
    everything_fits(undecided.packed, undecided.left_out, packing.spare + undecided.packed_amount)
  }
}

proof fn dropping_keeps_goal(
  undecided: Undecided,
  packings: [Packing],
  kept: [Packing],
  best: Int,
  answer: Int,
) {
  require every packing in kept { packings.has(packing) }
  require every packing in packings {
    kept.has(packing) or not undecided.reaches(packing.spare, packing.value, best + 1)
  }

  claim if best < answer and undecided.any_reaches(packings, answer) {
    undecided.any_reaches(kept, answer)
  }

  claim if undecided.any_reaches(kept, answer + 1) { undecided.any_reaches(packings, answer + 1) }
}

// What `ceiling` returns, in arithmetic that can't overflow.
spec fn Undecided.bound(self, packing: Packing) -> Int {
  if @can_fit(packing) { packing.value + packing.spare * @price(packing) } else { 0 }
}

spec fn Undecided.price(self, packing: Packing) -> Int {
  if packing.spare >= 0 {
    @left_out.last()?.unit_value else 0
  } else {
    @packed.last()?.unit_value else 0
  }
}

proof fn bound_is_safe(undecided: Undecided, packing: Packing) {
  claim not undecided.reaches(packing.spare, packing.value, undecided.bound(packing) + 1)

  if undecided.can_fit(packing) {
    room = packing.spare + undecided.packed_amount
    bound_by_price(undecided.packed, undecided.left_out, undecided.price(packing), room)
  }
}

// No two packings have the same amount to spare.
proof fn packings_are_few(packings: [Packing], least: Int, most: Int) {
  require is_ordered(packings) and least <= most + 1
  require every packing in packings { least <= packing.spare <= most }

  claim packings.size <= most - least + 1

  if packings.last() is some(last) {
    packings_are_few(packings[..packings.size - 1], last.spare + 1, most)
  }
}
