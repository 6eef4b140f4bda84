// Finds the most that a period's requests could have earned, if each is taken whole or not at all.
//
// That's a knapsack problem. The search starts from a greedy choice, and reconsiders one item at a
// time, beginning with those whose value per unit is closest to the margin. It keeps only the
// packings that might still beat the best so far, and usually runs out of those within a few items
// (Pisinger's expanding core).

part proofs/knapsack, proofs/search, proofs/ranges

import ./int_limits { max_int }

pub data Item { amount: Int, unit_value: Int } where amount >= 1 and unit_value >= 1

// The best value is in this range, which is a single number unless the search ran out of steps.
pub data Bounds { low: Int, high: Int }

// While there are items left to take out, a packing may be overfull, with less than 0 to spare.
// Its value may then be too large for an Int.
type Packing { spare: i128, value: i128 }
  claim @spare <= max_int and -(1 << 126) <= @value <= 1 << 126

// The items that haven't been reconsidered yet. The next to consider is at the end of each list.
// `margin` is the highest unit value that the greedy choice left out.
type Undecided { packed: List<Item>, packed_amount: Int, left_out: List<Item>, margin: Int }
  claim @packed_amount == total_amount(@packed) and @packed_amount >= 0 and @margin >= 0

  // Both lists lead away from the margin, which `ceiling` relies on.
  claim every i, item in @packed {
    item.unit_value >= @margin and every j in 0..i { @packed[j].unit_value >= item.unit_value }
  }

  claim every i, item in @left_out {
    item.unit_value <= @margin and every j in 0..i { @left_out[j].unit_value <= item.unit_value }
  }

// `known` is the value of some choice that fits, and a step is one packing that's looked at.
pub fn best_value(items: [Item], capacity: Int, known: Int, max_steps: Int) -> Bounds {
  spec answer = best_of(items, capacity)

  proved require capacity >= 0 and known <= best_of(items, capacity)
  proved require every item in items { capacity * item.unit_value <= max_int }

  claim known <= result.low <= answer <= result.high
  claim if max_steps >= items.size * (capacity + 1) { result.low == result.high }
  claim terminates

  room = usable_room(items, capacity)
  spec top = max_int / max(room, 1)
  prove every item in items { item.unit_value <= top } by {
    prove room * item.unit_value <= capacity * item.unit_value
  }

  var undecided = choose_greedily(bundled(items, room), room)
  proof greedy_choice_is_in_range(undecided, room, top)
  greedy_value = undecided.packed.sum(item => item.amount * item.unit_value)
  var packings: List<Packing> = [
    Packing { spare: room - undecided.packed_amount, value: greedy_value },
  ]
  var best = max(known, greedy_value), steps_left = max_steps, is_adding = true
  prove undecided.size() <= items.size
  prove undecided.size() * (room + 1) <= items.size * (capacity + 1)
  proof everything_fits(undecided.packed, undecided.left_out, room)
  prove undecided.reaches(packings[0].spare, packings[0].value, answer)
  loop {
    // No packing leads to more than the answer, and one leads to it unless it's already found.
    invariant known <= best <= answer and best >= 0
    invariant not undecided.any_reaches(packings, answer + 1)
    invariant best == answer or undecided.any_reaches(packings, answer)
    invariant is_ordered(packings) and undecided.is_in_range(packings, room)
    invariant max_steps < items.size * (capacity + 1) or steps_left >= undecided.size() * (room + 1)
    decreases undecided.packed.size + undecided.left_out.size

    proof fitting_packings_are_choices(undecided, packings, room, answer)
    best = highest_that_fits(packings, best)
    proof numbers_are_small(undecided, packings, room)
    spec all = packings
    undecided.drop_hopeless(edit packings, best)
    proof dropping_keeps_goal(undecided, all, packings, best, answer)
    prove undecided.is_in_range(packings, room)
    prove every packing in packings { undecided.can_fit(packing) and is_small(packing) }
    if packings.is_empty() { return Bounds { low: best, high: best } }

    // With nothing undecided, no ceiling is above the best, so the search has already ended.
    prove undecided.size() > 0 by { prove undecided.bound(packings[0]) > best }
    proof packings_are_few(packings, -undecided.packed_amount, room - undecided.packed_amount)
    if steps_left < packings.size {
      var high = best
      for at, packing in packings {
        invariant high >= best
        invariant high >= answer or not undecided.any_reaches(packings[..at], answer)

        high = max(high, Int(undecided.ceiling(packing)))
      }

      return Bounds { low: best, high }
    }

    spec before = undecided
    spec kept = packings
    change = undecided.next_change(is_adding) else never
    prove undecided.size() == before.size() - 1
    prove change.spare <= before.packed_amount
    steps_left -= packings.size
    packings = with_and_without(packings, change)
    proof deciding_keeps_goal(before, undecided, change, kept, packings, answer)
    proof deciding_keeps_goal(before, undecided, change, kept, packings, answer + 1)
    proof deciding_keeps_range(before, undecided, change, kept, packings, room)
    is_adding = not is_adding
  }
}

// Returns the highest value of a packing that isn't overfull, or `best` if that's higher.
fn highest_that_fits(packings: [Packing], best: Int) -> Int {
  proved require every packing in packings { packing.spare < 0 or packing.value <= max_int }

  claim result >= best
    and every packing in packings { packing.spare < 0 or packing.value <= result }
  claim result == best or any packing in packings { packing.spare >= 0 and packing.value == result }

  var highest = best
  for packing in packings {
    if packing.spare >= 0 and packing.value > highest { highest = Int(packing.value) }
  }

  highest
}

// If every amount is a multiple of some number, the odd end of the capacity can't be filled. The
// search would otherwise try every packing before it gave up on that.
fn usable_room(items: [Item], capacity: Int) -> Int {
  proved require capacity >= 0

  claim 0 <= result <= capacity and best_of(items, result) == best_of(items, capacity)

  var common = 0
  for item in items { common = common.gcd(item.amount) }

  proof if common > 0 {
    odd_end_is_unused(items, common, capacity / common, capacity % common)
  }

  if common == 0 { 0 } else { capacity - capacity % common }
}

// Replaces identical items by bundles of 1, 2, 4 and so on, which can still make up any number of
// them that fits.
fn bundled(items: [Item], room: Int) -> List<Item> {
  proved require room >= 0

  claim best_of(result, room) == best_of(items, room) and result.size <= items.size
  claim every bundle in result { items.any(item => item.unit_value == bundle.unit_value) }

  var counts = Map<Item, Int>(), bundles = List<Item>()
  for at, item in items {
    invariant every other: Item { (counts.get(other) else 0) == items[..at].count_of(other) }

    counts.increment(item)
  }

  // The items that the bundles so far stand for.
  spec var done = items[..0]
  for item, count in counts {
    invariant are_equivalent(bundles, done, room) and bundles.size <= done.size
    invariant every bundle in bundles { items.any(other => other.unit_value == bundle.unit_value) }
    invariant every other: Item {
      done.count_of(other) == if _rest.has(other) { 0 } else { items.count_of(other) }
    }

    var left = min(count, room / item.amount), size = 1
    spec wanted = left
    while left > 0 {
      invariant 0 <= left <= wanted and 1 <= size <= wanted - left + 1
      invariant are_equivalent(bundles, with_copies(done, item, wanted - left), room)
      invariant every done_bundle in bundles {
        items.any(other => other.unit_value == done_bundle.unit_value)
      }

      invariant bundles.size <= done.size + wanted - left
      decreases left

      taken = min(size, left)
      bundle = Item { ..item, amount: item.amount * taken }
      proof bundle_stands_for_copies(bundles, done, item, wanted - left, bundle, taken, room)
      bundles.push(bundle)
      left -= taken
      size = 2 * taken
    }

    proof surplus_is_unused(done, item, count, room)
    spec done = with_copies(done, item, count)
  }

  proof order_is_ignored(done, items, room)
  proof permutation_size(done, items)
  bundles
}

// Packs the most valuable items. Nothing that's packed is worth less per unit than anything that's
// left out, which `ceiling` relies on.
fn choose_greedily(items: [Item], room: Int) -> Undecided {
  proved require room >= 0

  claim result.packed_amount <= room and is_permutation(result.packed + result.left_out, items)
  claim result.margin == (result.left_out.last()?.unit_value else 0)
  claim best_of(result.packed + result.left_out, room) == best_of(items, room)

  var packed = List<Item>(), left_out = List<Item>(), spare = room
  ranked = items.sorted_by(item => (-item.unit_value, -item.amount))

  for at, item in ranked {
    invariant spare == room - total_amount(packed) and 0 <= spare <= room
    invariant is_permutation(packed + left_out, ranked[..at])
    invariant every i, done in packed {
      every j in 0..i { packed[j].unit_value >= done.unit_value }
    }

    invariant every done in left_out { left_out[0].unit_value >= done.unit_value }
    invariant every done in packed {
      every other in left_out { done.unit_value >= other.unit_value }
    }

    is_outranked = left_out.first() is some(first) and first.unit_value > item.unit_value
    if item.amount <= spare and not is_outranked {
      packed.push(item)
      spare -= item.amount
    } else {
      left_out.push(item)
    }
  }

  // Among items of equal unit value, the small ones come up first, since they fill gaps best.
  left_out.sort_by(item => (item.unit_value, -item.amount))
  proof order_is_ignored(packed + left_out, items, room)
  Undecided {
    packed,
    packed_amount: room - spare,
    left_out,
    margin: left_out.last()?.unit_value else 0,
  }
}

// Returns a value that this packing can't exceed, whatever is done with the undecided items.
fn Undecided.ceiling(self, packing: Packing) -> i128 {
  claim result == @bound(packing) and not @reaches(packing.spare, packing.value, result + 1)
  claim if @can_fit(packing) {
    result <= packing.value + packing.spare * @margin
  } else {
    result == 0
  }

  proof bound_is_safe(self, packing)
  if packing.spare < -@packed_amount { return 0 }  // It can never be made to fit.
  next = if packing.spare >= 0 { @left_out.last() } else { @packed.last() }
  price = next?.unit_value else 0
  prove 0 <= price <= max_int and -max_int <= packing.spare <= max_int
  prove -max_int * price <= packing.spare * price <= max_int * price
  packing.value + packing.spare * price
}

// Keeps only the packings that might still beat `best`.
fn Undecided.drop_hopeless(self, edit packings: List<Packing>, best: Int) {
  proved require is_ordered(packings) and best >= 0

  claim is_ordered(packings)
  claim every packing in packings {
    (old packings).has(packing) and @can_fit(packing) and @bound(packing) > best
  }

  claim every packing in old packings {
    packings.has(packing) or not @reaches(packing.spare, packing.value, best + 1)
  }

  packings.retain(packing => @ceiling(packing) > best)
}

// Picks an item to put in or take out, and returns what that would add to a packing.
fn Undecided.next_change(edit self, prefers_adding: Bool) -> Packing? {
  claim (result is none) == (old @packed.size + old @left_out.size == 0)
  claim if result is some(change) { is_decision(old self, self, change) and is_one_item(change) }
  claim @margin == old @margin

  // This one is kept short, so that `stet add` can see from it that the search ends.
  claim result is none or @packed.size + @left_out.size < old @packed.size + old @left_out.size

  if @should_add(prefers_adding) and @left_out.pop() is some(item) {
    return Packing { spare: -item.amount, value: item.amount * item.unit_value }
  }

  item = try @packed.pop()
  @packed_amount -= item.amount
  Packing { spare: item.amount, value: -item.amount * item.unit_value }
}

// Ceilings only come down once the items at the margin are decided, so the closer side goes first.
fn Undecided.should_add(self, prefers_adding: Bool) -> Bool {
  to_add = @left_out.last() else return false
  to_remove = @packed.last() else return true
  below = @margin - to_add.unit_value
  above = to_remove.unit_value - @margin
  if below == above { prefers_adding } else { below < above }
}

// Merges the packings with their changed versions. They're ordered from the most to spare to the
// least, and one is dropped unless it's worth more than all those before it.
fn with_and_without(packings: [Packing], change: Packing) -> List<Packing> {
  proved require is_ordered(packings) and is_one_item(change)
  proved require every packing in packings {
    is_small(packing) and packing.spare + change.spare <= max_int
  }

  claim is_ordered(result) and is_merge(result, packings, change)

  var merged = List<Packing>(), next = 0
  for at, packing in packings {
    invariant is_merged_so_far(merged, packings, change, next, at)

    changed = Packing { spare: packing.spare + change.spare, value: packing.value + change.value }
    while next < packings.size and packings[next].spare >= changed.spare {
      invariant is_merged_so_far(merged, packings, change, next, at)
      decreases packings.size - next

      add_if_better(edit merged, packings[next])
      next += 1
    }

    add_if_better(edit merged, changed)
  }

  for at, packing in packings[next..] {
    invariant is_merged_so_far(merged, packings, change, next + at, packings.size)

    add_if_better(edit merged, packing)
  }

  merged
}

fn add_if_better(edit packings: List<Packing>, packing: Packing) {
  proved require is_ordered(packings) and every other in packings { other.spare >= packing.spare }

  claim is_ordered(packings) and covers(packings, packing.spare, packing.value)
  claim every kept in packings { kept == packing or (old packings).has(kept) }
  claim every spare: i128 {
    every value: i128 {
      if covers(old packings, spare, value) { covers(packings, spare, value) }
    }
  }

  if packings.last() is some(last) {
    if packing.value <= last.value { return }
    if packing.spare == last.spare { _ = packings.pop() }
  }

  packings.push(packing)
}

// The most that can be earned in this much room, by trying each item both in and out.
pub spec fn best_of(items: [Item], room: Int) -> Int {
  claim result >= 0

  last = items.last() else return 0
  others = items[..items.size - 1]
  if last.amount > room { return best_of(others, room) }
  max(best_of(others, room), best_of(others, room - last.amount) + last.amount * last.unit_value)
}
