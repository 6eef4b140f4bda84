// Why a period can be kept, and replayed, a run at a time.

part of replay

proof fn later_requests_take_no_run_away(asks: [Ask], count: Int) {
  require 0 <= count <= asks.size

  claim run_count(asks[..count]) <= run_count(asks)

  if count < asks.size {
    later_requests_take_no_run_away(asks[..asks.size - 1], count)
  }
}

// `room` is the most that the run's class could be given after the earlier requests.
proof fn a_run_is_accepted_until_it_fills_its_room(
  earlier: [Ask],
  run: Run,
  count: Int,
  room: Int,
  capacity: Int,
  reserves: [Int],
  values: [Int],
) {
  spec before = accepted(earlier, capacity, reserves)
  spec after = accepted(followed_by(earlier, run.ask(), count), capacity, reserves)
  spec sold = min(count, room / run.amount) * run.amount

  require count >= 0 and room >= 0
  require every class in 0..run.class + 1 {
    room <= allowance_after(before, class, capacity, reserves)
  }

  require any class in 0..run.class + 1 {
    room == allowance_after(before, class, capacity, reserves)
  }

  claim value_of(after, values) == value_of(before, values) + sold * (values.get(run.class) else 0)
  claim every class: Int {
    allowance_after(after, class, capacity, reserves)
      == allowance_after(before, class, capacity, reserves)
        - if class <= run.class { sold } else { 0 }
  }

  if count > 0 {
    a_run_is_accepted_until_it_fills_its_room(
      earlier,
      run,
      count - 1,
      room,
      capacity,
      reserves,
      values,
    )
  }
}
