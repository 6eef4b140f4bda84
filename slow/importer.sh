#!/bin/sh
# Adds the package to a new program that may never panic or hang, as a user would. The package's own
# proofs can pass while an importer is warned about it, or refused.
#
# It takes over a minute, so the gate doesn't run it. Run it from the project's top after a change.
set -eu

package=$PWD
app=$(mktemp -d)
trap 'rm -rf "$app"' EXIT
cd "$app"

stet new . tool empty > /dev/null
added=$(stet add "$package" local/latecomers 2>&1)
if echo "$added" | grep -Ei 'panic|guard|loop|terminate'; then exit 1; fi

cat > src/main.stet <<'END'
must not panic
must terminate

import json
import local/latecomers { Planner }

fn main() {
  var planner = Planner(10, [90, 20])
  Console.print("{planner.room_for(1)} {planner.decide(1, 5)} {planner.request(1, 5)}")
  booking = planner.book(0, 6, may_wait: true)
  Console.print("{booking} {planner.waiting_list()} {planner.cancel(1)} {planner.status(2)}")
  Console.print("{planner.change_amount(2, 7)}")

  // A program that changes no amounts has no new case to match.
  _ = planner.status(1) catch e {
    match e {
      :never_given | :period_closed | :already_cancelled => return
    }
  }

  // Nor has one that neither cancels nor waits.
  decision = planner.request(1, 1) catch e {
    match e {
      :unknown_class | :negative_amount => return
    }
  }

  match decision {
    :accepted | :declined(:full) | :declined(:reserved) => {}
  }

  lost = planner.close_period().lost
  Console.print("{lost} {lost.at_most()}")
  for saved in Env.args() { Console.print(json.encode(json.decode<Planner>("{saved}"))) }
}
END
stet prove
