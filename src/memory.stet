// What the server remembers of recent requests. None of it is saved, and it's forgotten early under
// a flood, or if memory is short. No rule about the settings depends on it.
import lru { Lru }
import server/config
import ./blocks { Whole }
import ./state { Fingerprint }

// CoAP's EXCHANGE_LIFETIME, after which no copy of a message is still on its way.
const lifetime = 247s

// These are for each of the two caches, where memory is plentiful.
const max_entries = 100_000
const max_bytes = 32 << 20

// Under a memory limit, the two caches take about a third of it at most, in these three shares.
// Each may have an entry for every so many bytes of the limit. An entry takes up to 400 bytes
// besides its body, so that's under a sixth in all, and reaches `max_entries` at 512 MB.
const limit_per_entry = 5_120

// The answers' bodies get a sixteenth of the limit, and the long responses an eighth. At 32 MB,
// that's room to hold the longest plan under both its keys.
const limit_per_answer_byte = 16
const limit_per_transfer_byte = 8

pub shared port Recent = Memory { next_id, begin, finish, abandon, hold, held }

type Progress = in_progress | answered(reply: List<u8>)

// If a request's task is stopped before it has a reply, its next copy is handled afresh.
pub unique type Handling { request: Fingerprint, began: MonotonicTime }
  cleanup Recent.abandon(request, began)

pub type Arrival = first(Handling) | in_progress | answered(reply: List<u8>)

pub type Memory {
  last_id: u16,

  // Each POST or FETCH that's under way or has been answered, for its duplicates.
  answers: Lru<Fingerprint, Progress>,

  // The latest long response for each sender, method, path and body, for its later blocks.
  transfers: Lru<Fingerprint, Frozen<Whole>>,
}

pub fn Memory.new(process_limit: Int? = none) -> Memory {
  limit = process_limit else Int.max_value()
  entries = min(max_entries, limit / limit_per_entry)
  Memory {
    last_id: u16(Random.below(1 << 16)),
    answers: Lru.new(entries, min(max_bytes, limit / limit_per_answer_byte)),
    transfers: Lru.new(entries, min(max_bytes, limit / limit_per_transfer_byte)),
  }
}

// Entries that are kept in use can pin far more pages than they weigh. This frees those before the
// store starts to refuse changes, and the runtime to refuse edits of the caches themselves.
fn Memory.forget_if_short(edit self) {
  if config.has_memory_for_growth() { return }
  @answers.clear()
  @transfers.clear()
}

// Returns an id for a message that isn't an acknowledgment.
pub fn Memory.next_id(edit self) -> u16 {
  @last_id +%= 1
  @last_id
}

pub fn Memory.begin(edit self, request: Fingerprint, now: MonotonicTime) -> Arrival {
  @forget_if_short()
  match @answers.get(request, now) {
    some(:in_progress) => :in_progress
    some(:answered(reply)) => :answered(reply)
    none => {
      _ = @answers.put(request, :in_progress, weight: 0, expires: now + lifetime)
      :first(Handling { request, began: now })
    }
  }
}

pub fn Memory.finish(edit self, request: Fingerprint, reply: [u8], now: MonotonicTime) {
  _ = @answers.put(request, :answered(reply), weight: reply.size, expires: now + lifetime)
}

pub fn Memory.abandon(edit self, request: Fingerprint, began: MonotonicTime) {
  if @answers.get(request, began) is some(:in_progress) { @answers.remove(request) }
}

pub fn Memory.hold(edit self, transfer: Fingerprint, whole: Frozen<Whole>, now: MonotonicTime) {
  @forget_if_short()
  _ = @transfers.put(transfer, whole, weight: whole.size(), expires: now + lifetime)
}

pub fn Memory.held(edit self, transfer: Fingerprint, now: MonotonicTime) -> Frozen<Whole>? {
  @transfers.get(transfer, now)
}
