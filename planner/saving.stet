// Saves a planner as JSON, and loads it again.

part of latecomers

// A planner is saved as its settings, what it has learned and the open period's requests.
//
// There have been four saved forms. Today's is form 4, and users' files in the others still load.
// - Form 1 has `carries` and `divisor`, and no past periods.
// - Form 2 has `is_trusted` and `recent` in their place.
// - Form 3 adds `first_number`, `cancellations`, and a request's `is_cancelled` and `may_wait`.
// - Form 4 adds `changes`.
pub data Saved {
  capacity: Int,
  values: List<Int>,
  steadiness: Int,
  hindsight_steps: Int,
  reserves: List<Int>,

  // From form 2 on.
  is_trusted: Bool? = none,
  recent: List<List<Run>>? = none,

  // In every form.
  requests: List<Request>,

  // From form 3 on.
  first_number: Int = 1,
  cancellations: List<Cancellation> = [],

  // From form 4 on.
  changes: List<Change> = [],

  // Only in form 1.
  carries: List<Carry>? = none,
  divisor: Int? = none,
}

pub Saved is Json { omits_defaults = true }

// In form 1, the millionths of a unit that were rounded off a reserve.
pub type Carry = Int where -500_000 <= it < 500_000

// Returns this in form 4, or none if it's a damaged file in form 1. That form has no past periods,
// so its reserves are trusted, unless its divisor shows that it hadn't any yet. Forms 2 and 3 need
// only the fields' defaults.
fn Saved.upgraded(take self) -> Saved? {
  if @carries is none and @divisor is none { return self }
  divisor = try @divisor
  if (try @carries).size != @reserves.size or not (1 <= divisor <= @steadiness) { return none }
  Saved { ..self, is_trusted: divisor > 1, recent: [], carries: none, divisor: none }
}

pub Planner is Json

pub Planner is StandIn {
  fn stand_in(self) -> Saved {
    Saved {
      capacity: @capacity,
      values: @values,
      steadiness: @steadiness,
      hindsight_steps: @hindsight_steps,
      reserves: @reserves,
      is_trusted: @is_trusted,
      recent: @recent,
      requests: @requests,
      first_number: @first_number,
      cancellations: @cancellations,
      changes: @changes,
    }
  }

  rejection = "must be a planner whose settings, reserves and requests agree"

  // The requests are decided again, so a damaged file can't bring back a period that's oversold.
  fn from_stand_in(take file: Saved) -> Planner? {
    // Nothing is lost or made up, and whatever a planner saved is loaded as that same planner.
    claim if result is some(loaded) { loaded.stand_in() == file.upgraded() }
    claim every original: Planner {
      if original.stand_in() == file { result is some(loaded) and identical(loaded, original) }
    }

    // In any form, the reserves and the open period are the file's.
    claim if result is some(loaded) {
      loaded.reserves == file.reserves and loaded.requests == file.requests
    }

    saved = try file.upgraded()
    options = Options {
      starting_reserves: saved.reserves,
      steadiness: saved.steadiness,
      hindsight_steps: saved.hindsight_steps,
    }

    fresh = Planner(saved.capacity, saved.values, options) catch _ { return none }
    recent = try saved.recent
    if recent.size > reserve_search.span(fresh.steadiness) { return none }
    if recent.any(period => period.any(run => run.class >= fresh.values.size)) { return none }
    first_number = saved.first_number
    if not (1 <= first_number <= max_first_number) { return none }
    var planner = Planner { ..fresh, is_trusted: try saved.is_trusted, recent, first_number }
    asked = try at_first_amounts(saved.requests, saved.changes)
    if not planner.redo(asked, saved.cancellations, saved.changes) { return none }
    if planner.requests != saved.requests or planner.changes != saved.changes { return none }
    planner
  }
}

// Undoes the changes, latest first. Returns none if one is to a request that isn't there.
fn at_first_amounts(requests: [Request], changes: [Change]) -> List<Request>? {
  claim (result is none) == any change in changes { change.position >= requests.size }
  claim if result is some(asked) { asked == first_asked(requests, changes) }

  var asked = copy requests
  for at, change in reverse changes {
    invariant first_asked(asked, changes[..at]) == first_asked(requests, changes)

    request = try asked.get(change.position)
    asked[change.position] = Request { ..request, amount: change.from }
  }

  asked
}

// Makes these requests, cancellations and changes in the order that they came. Returns false if
// they couldn't have been made.
fn Planner.redo(
  edit self,
  requests: [Request],
  cancellations: [Cancellation],
  changes: [Change],
) -> Bool {
  spec outcome =
    decided(requests, cancellations, changes, old @reserves, old @capacity, (old @values).size)
  spec is_possible = outcome is not none
    and could_be_made(requests, cancellations, changes, old @capacity)
    and every request in requests { request.class < (old @values).size }

  proved require @requests.is_empty() and @cancellations.is_empty() and @changes.is_empty()

  claim @stand_in() == Saved {
    ..(old self).stand_in(),
    requests: @requests,
    cancellations: @cancellations,
    changes: @changes,
  }

  claim if result { @cancellations == cancellations }
  claim if is_possible { result and outcome == @requests and @changes == changes }

  for step in 0..requests.size + cancellations.size + changes.size {
    invariant @requests.size + @cancellations.size + @changes.size == step
    invariant @requests.size <= requests.size and @changes.size <= changes.size
    invariant @cancellations.is_prefix_of(cancellations)
    invariant if is_possible { @changes.is_prefix_of(changes) }
    invariant if is_possible {
      came_first(@requests.size, @cancellations.size, @changes.size, cancellations, changes)
    }

    invariant if is_possible {
      decided(
        requests[..@requests.size],
        @cancellations,
        @changes,
        @reserves,
        @capacity,
        @values.size,
      ) == @requests
    }

    if changes.get(@changes.size) is some(change)
        and change.after == @requests_and_cancellations() {
      proof earlier_calls_could_be_made(
        requests,
        cancellations,
        changes,
        @requests.size,
        @cancellations.size,
        @changes.size + 1,
        @reserves,
        @capacity,
        @values.size,
      )

      _ = @change_amount(@first_number + change.position, change.to) catch _ { return false }
    } else if cancellations.get(@cancellations.size) is some(next)
        and next.after == @requests.size {
      _ = @cancel(@first_number + next.position) catch _ { return false }
    } else {
      request = requests.get(@requests.size) else return false
      _ = @book(request.class, request.amount, request.may_wait) catch _ { return false }
    }
  }

  true
}
