import runtime
import ./requests { Response }
import ./samples { request_number }

// Gives each of these many requests an answer, and a long response, of this size.
fn Memory.fill(edit self, count: Int, size: Int) {
  body = List.filled(size, u8(0))
  whole = Frozen.of(Whole(Response { status: :content, body }))
  now = Clock.monotonic()
  for number in 0..count {
    @finish(request_number(number), body, now)
    @hold(request_number(number), whole, now)
  }
}

test "with no limit, or one of 512 MB or more, it keeps 100,000 entries or 32 MB of each kind" {
  memory = Memory.new(each<Int?>(none, 512 << 20, 24 << 30))
  expect memory.answers.max_entries == 100_000 and memory.answers.max_weight == 32 << 20
  expect memory.transfers.max_entries == 100_000 and memory.transfers.max_weight == 32 << 20
}

test "at 32 MB, the longest plan can be held under both of its keys" {
  var memory = Memory.new(32 << 20)
  memory.fill(2, 2_000_000)
  expect every number in 0..2 {
    memory.transfers.peek_index(request_number(number), Clock.monotonic()) is not none
  }
}

test "when memory is short all the same, the next request frees what's remembered" {
  var memory = Memory.new()
  memory.fill(10, 100)
  runtime.simulate_memory_shortage(true)
  if each(true, false) {
    with Recent = Memory.new() { _ = memory.begin(request_number(10), Clock.monotonic()) }
  } else {
    memory.hold(
      request_number(10),
      Frozen.of(Whole(Response { status: :content, body: [] })),
      Clock.monotonic(),
    )
  }

  expect memory.answers.size() + memory.transfers.size() == 1
}
