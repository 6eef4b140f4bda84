part of latecomers

// The waiting list isn't stored. It's the requests that wait, by class and then by position.

fn waiting_positions(requests: [Request]) -> List<Int> {
  var positions = List<Int>()
  for at, request in requests {
    if request.is_waiting() { positions.push(at) }
  }

  positions.sort_by(at => requests[at].class)
  positions
}

// Goes through the list once, accepts each request that there's room for, and returns their
// positions.
fn offer_room(edit requests: List<Request>, edit allowances: List<Int>) -> List<Int> {
  var accepted = List<Int>()
  for at in waiting_positions(requests) {
    request = requests[at]
    if request.amount > (allowances[..request.class + 1].min() else never) { continue }
    for edit allowance in allowances[..request.class + 1] { allowance -= request.amount }
    requests[at] = Request { ..request, is_accepted: true }
    accepted.push(at)
  }

  accepted
}
