// Why the numbers in the search never overflow.

part of hindsight

spec fn Undecided.can_fit(self, packing: Packing) -> Bool { packing.spare + @packed_amount >= 0 }

// With its spare room priced at the margin, no packing is worth more than the greedy choice was,
// and that fits in an Int.
spec fn Undecided.is_in_range(self, packings: [Packing], room: Int) -> Bool {
  @packed_amount <= room <= max_int and room * @margin <= max_int and every packing in packings {
    packing.spare + @packed_amount <= room
      and packing.value >= total_value(@packed)
      and packing.value + packing.spare * @margin <= max_int
  }
}

spec fn is_small(packing: Packing) -> Bool {
  -max_int <= packing.spare <= max_int and 0 <= packing.value <= 2 * max_int
}

spec fn is_one_item(change: Packing) -> Bool {
  change.spare >= -max_int and change.value <= max_int * max_int
}

proof fn value_is_limited(items: [Item], top: Int) {
  require every item in items { item.unit_value <= top }

  claim total_value(items) <= total_amount(items) * top

  if items.last() is some(last) { value_is_limited(items[..items.size - 1], top) }
}

proof fn greedy_choice_is_in_range(undecided: Undecided, room: Int, top: Int) {
  require undecided.packed_amount <= room and room * top <= max_int
  require undecided.margin <= top and every item in undecided.packed { item.unit_value <= top }

  spec spare = room - undecided.packed_amount

  claim room * undecided.margin <= max_int
  claim total_value(undecided.packed) + spare * undecided.margin <= max_int
  claim 0 <= total_value(undecided.packed) <= max_int
  claim every item in undecided.packed { 0 <= item.amount * item.unit_value <= max_int }

  value_is_limited(undecided.packed, top)
}

proof fn numbers_are_small(undecided: Undecided, packings: [Packing], room: Int) {
  require undecided.is_in_range(packings, room)

  claim every packing in packings {
    if undecided.can_fit(packing) { is_small(packing) }
  }
}

proof fn deciding_keeps_range(
  before: Undecided,
  after: Undecided,
  change: Packing,
  packings: [Packing],
  merged: [Packing],
  room: Int,
) {
  require is_decision(before, after, change) and after.margin == before.margin
  require is_merge(merged, packings, change) and before.is_in_range(packings, room)

  claim after.is_in_range(merged, room)

  if change.spare >= 0 {
    item = before.packed[before.packed.size - 1]
    prove item.amount * item.unit_value >= item.amount * before.margin
  }
}
