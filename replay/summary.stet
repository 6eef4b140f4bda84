// Shortens a period that's too long to keep as it came.

part of replay

// A request for more than a grain is large. Finer grains make records longer, and replays slower.
const grains_per_capacity = 50

// Returns a record whose size is limited by the number of classes, however many requests there are.
// Large requests keep their sizes and their order. The small ones between them are taken a grain at
// a time, and evened out.
fn summary(asks: [Ask], capacity: Int, classes: Size) -> Period {
  proved require every ask in asks { ask.class < classes and ask.amount <= capacity }

  claim every run in result { run.class < classes }
  claim if class_0_demand(asks) > 0 {
    holds_class_0_request(result, min(class_0_demand(asks), capacity))
  }

  grain = max(capacity / grains_per_capacity, 1)
  var period = Period(), tallies = List.filled(classes, Tally {}), left = grain
  kept = earliest(asks, capacity, grain)
  for at, ask in kept {
    invariant grain - left <= max(capacity, 0)
    invariant if at > 0 {
      tallies[0].total <= class_0_demand(kept[..at])
    } else {
      tallies.all(tally => tally.total == 0)
    }

    invariant if class_0_demand(kept[..at]) > 0 {
      tallies[0].count > 0
        or holds_class_0_request(period, min(class_0_demand(kept[..at]), capacity))
    }

    invariant every tally in tallies { tally.total <= grain - left }

    if ask.amount > left {
      add_evenly(edit period, tallies)
      tallies.fill(Tally {})
      left = grain
    }

    // A large request has just started a new grain, and it takes `left` below 0. So whatever comes
    // next starts another, and the large one stands alone, with nothing to be evened out with.
    tally = tallies[ask.class]
    tallies[ask.class] = Tally { total: tally.total + ask.amount, count: tally.count + 1 }
    left -= ask.amount
  }

  add_evenly(edit period, tallies)
  period
}

// Keeps each class's small requests until they could fill the capacity, and likewise its large
// ones. A large one only counts as a grain, since the next may fit where it didn't.
fn earliest(asks: [Ask], capacity: Int, grain: Int) -> List<Ask> {
  require grain >= 1

  claim every ask in result { asks.has(ask) }
  claim class_0_demand(result) <= class_0_demand(asks)
  claim if capacity > 0 and class_0_demand(asks) > 0 { class_0_demand(result) > 0 }

  var kept = List<Ask>(), budgets = Map<(Int, Bool), Int>()
  for at, ask in asks {
    invariant 0 <= class_0_demand(kept) <= class_0_demand(asks[..at])
    invariant if capacity > 0 and class_0_demand(kept) == 0 {
      class_0_demand(asks[..at]) == 0 and not budgets.has((0, true)) and not budgets.has((0, false))
    }

    edit budget = budgets.get_or_insert((ask.class, ask.amount > grain), capacity)
    if budget > 0 {
      budget -= min(ask.amount, grain)
      kept.push(ask)
    }
  }

  kept
}

// What one class asked for within a grain.
data Tally { total: Int = 0, count: Int = 0 } where 0 <= count <= total

// Adds as many requests as each class made, with the same total, starting with the cheapest class.
fn add_evenly(edit period: Period, tallies: [Tally]) {
  claim every room: Int {
    if holds_class_0_request(old period, room)
        or (tallies.first() is some(first) and first.count > 0 and first.total <= room) {
      holds_class_0_request(period, room)
    }
  }

  for class, tally in reverse tallies {
    invariant every room: Int {
      if holds_class_0_request(old period, room)
          or (class == 0
            and tallies.first() is some(first)
            and first.count > 0
            and first.total <= room) {
        holds_class_0_request(period, room)
      }
    }

    if tally.count == 0 { continue }
    amount = tally.total / tally.count
    larger = tally.total % tally.count
    if larger > 0 {
      add(edit period, Run { class, amount: amount + 1, count: larger })
    }

    add(edit period, Run { class, amount, count: tally.count - larger })
  }
}
