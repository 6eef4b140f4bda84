// Public lemmas, for the rules that are about more than one call.

part of latecomers

// A planner that's saved as JSON is loaded as the same planner.
pub proof fn saving_loses_nothing(planner: Planner) {
  claim json.try_decode<Planner>(json.encode(planner)) is some(loaded)
    and identical(loaded, planner)
}

// If a period is remembered as it came, then what any reserves are judged to earn in it is what a
// planner with those reserves earns from its requests.
pub proof fn a_replay_earns_what_a_planner_does(planner: Planner, period: List<Run>) {
  require planner.cancellations.is_empty() and planner.changes.is_empty()
  require every run in period { run.class < planner.values.size }
  require replay.spelled_out(period) == asks_in(planner.requests, planner.capacity)

  claim if replay.earned(
    period, planner.capacity, planner.reserves, planner.values,
  ) returns judged {
    judged == earned_by(planner.requests, planner.values)
  }

  a_replay_decides_as_a_planner_does(
    planner.requests, planner.reserves, planner.capacity, planner.values,
  )
}

// If a request would be accepted, the same request from a more valuable class would be too.
pub proof fn better_class_is_accepted_too(planner: Planner, class: Int, better: Int, amount: Int) {
  require 0 <= class < planner.values.size and 0 <= better < planner.values.size and amount >= 0
  require better <= class or planner.values[better] > planner.values[class]

  claim if planner.decide(class, amount) is :accepted {
    planner.decide(better, amount) is :accepted
  }
}

// Whichever of the requests are marked as accepted, they earn no more than `best_choice` if they
// fit.
pub proof fn no_choice_beats_the_best(requests: [Request], values: [Int], room: Int) {
  require accepted_from(requests, 0) <= room
  require every request in requests { request.class < values.size }

  claim earned_by(requests, values) <= best_choice(requests, values, room)

  if requests.last() is some(last) {
    others = requests[..requests.size - 1]
    no_choice_beats_the_best(
      others,
      values,
      if last.is_accepted { room - last.amount } else { room },
    )
  }
}
