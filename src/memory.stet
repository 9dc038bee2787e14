// What the server remembers of recent requests. None of it is saved, and under a flood the oldest
// is forgotten early. No rule about the settings depends on it.
import lru { Lru }
import ./blocks { Whole }
import ./state { Fingerprint }

// CoAP's EXCHANGE_LIFETIME, after which no copy of a message is still on its way.
const lifetime = 247s
const max_entries = 100_000
const max_bytes = 32 << 20

pub shared port Recent = Memory { next_id, begin, finish, abandon, hold, held }

type Progress = in_progress | answered(reply: List<u8>)

// If a request's task is stopped before it has a reply, its next copy is handled afresh.
pub unique type Handling { request: Fingerprint, began: MonotonicTime }
  cleanup Recent.abandon(request, began)

pub type Arrival = first(Handling) | in_progress | answered(reply: List<u8>)

pub type Memory {
  last_id: u16,
  posts: Lru<Fingerprint, Progress> = Lru.new(max_entries, max_bytes),

  // The latest long response for each sender, method, path and body, for its later blocks.
  transfers: Lru<Fingerprint, Frozen<Whole>> = Lru.new(max_entries, max_bytes),
}

pub fn Memory.new() -> Memory { Memory { last_id: u16(Random.below(1 << 16)) } }

// Returns an id for a message that isn't an acknowledgment.
pub fn Memory.next_id(edit self) -> u16 {
  @last_id +%= 1
  @last_id
}

pub fn Memory.begin(edit self, request: Fingerprint, now: MonotonicTime) -> Arrival {
  match @posts.get(request, now) {
    some(:in_progress) => :in_progress
    some(:answered(reply)) => :answered(reply)
    none => {
      _ = @posts.put(request, :in_progress, weight: 0, expires: now + lifetime)
      :first(Handling { request, began: now })
    }
  }
}

pub fn Memory.finish(edit self, request: Fingerprint, reply: [u8], now: MonotonicTime) {
  _ = @posts.put(request, :answered(reply), weight: reply.size, expires: now + lifetime)
}

pub fn Memory.abandon(edit self, request: Fingerprint, began: MonotonicTime) {
  if @posts.get(request, began) is some(:in_progress) { @posts.remove(request) }
}

pub fn Memory.hold(edit self, transfer: Fingerprint, whole: Frozen<Whole>, now: MonotonicTime) {
  _ = @transfers.put(transfer, whole, weight: whole.size(), expires: now + lifetime)
}

pub fn Memory.held(edit self, transfer: Fingerprint, now: MonotonicTime) -> Frozen<Whole>? {
  @transfers.get(transfer, now)
}
