part of latecomers

// The waiting list isn't stored. It's the requests that wait, by class and then by position.

// So that a cancellation needn't read them all, the requests are taken in blocks of this many.
const block_size = 512

// For one class, the smallest amount that waits in each block.
type Smallest = List<Int?>

fn waiting_positions(requests: [Request]) -> List<Int> {
  var positions = List<Int>()
  for at, request in requests {
    if request.is_waiting() { positions.push(at) }
  }

  positions.sort_by(at => requests[at].class)
  positions
}

// Goes through the list once, accepts each request that there's room for, and returns their
// positions.
fn offer_room(
  edit requests: List<Request>,
  edit allowances: List<Int>,
  edit smallest: List<Smallest>,
) -> List<Int> {
  var accepted = List<Int>()
  for class in 0..allowances.size {
    var from = 0
    loop {
      decreases requests.size - from

      room = allowances[..class + 1].min() else never
      at = first_fitting(requests, smallest[class], class, from, room) else break
      request = requests[at]
      for edit allowance in allowances[..class + 1] { allowance -= request.amount }
      requests[at] = Request { ..request, is_accepted: true }
      note_left(edit smallest, requests, at)
      accepted.push(at)
      from = at + 1
    }
  }

  accepted
}

// Returns the first position from `from` on at which this class waits for no more than `room`.
fn first_fitting(
  requests: [Request],
  smallest: Smallest,
  class: Int,
  from: Int,
  room: Int,
) -> Int? {
  for block in from / block_size..smallest.size {
    if smallest[block] is some(amount) and amount <= room {
      for at in max(from, block * block_size)..min((block + 1) * block_size, requests.size) {
        if requests[at].waits_in(class) and requests[at].amount <= room { return at }
      }
    }
  }

  none
}

// Updates `smallest` for a request that has just been added.
fn note_added(edit smallest: List<Smallest>, requests: [Request]) {
  at = requests.size - 1
  if at % block_size == 0 {
    for edit blocks in smallest { blocks.push(none) }
  }

  request = requests[at]
  if request.is_waiting() {
    edit least = smallest[request.class][at / block_size]
    least = lesser(least, request.amount)
  }
}

// Updates `smallest` for a request that has just stopped waiting.
fn note_left(edit smallest: List<Smallest>, requests: [Request], position: Int) {
  class = requests[position].class
  block = position / block_size
  var least: Int? = none
  for at in block * block_size..min((block + 1) * block_size, requests.size) {
    if requests[at].waits_in(class) { least = lesser(least, requests[at].amount) }
  }

  smallest[class][block] = least
}

fn lesser(least: Int?, amount: Int) -> Int { min(least else amount, amount) }

fn Request.waits_in(self, class: Int) -> Bool { @is_waiting() and @class == class }
