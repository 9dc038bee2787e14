// Trims data in layout 2, whose receipts for every stop may fill memory and more.
part of state

const stops_per_batch = 2_000

// While the store is closed the server holds very little. So if more than this percentage of the
// memory limit seems to be in use, the runtime hasn't yet seen that the store's pages are free.
const settled_memory_percent = 25

// If it's still over that after this long, the server starts all the same.
const max_wait_for_pages = 5s
const pause_between_looks = 100ms

// Returns the store, with no untrimmed stops left in it. It changes no setting or revision, and if
// it's cut short, the next start carries on. If there were any, the store is closed for a while.
pub fn trimmed(take opened: OpenStore<State>, data: Path) -> OpenStore<State> {
  needs_trimming = with saved_state.Store = edit opened { database.state().needs_trimming() }
  if not needs_trimming { return opened }

  with saved_state.Store = take opened {
    forgotten = database.state().last_stop_to_forget()
    while database.state().needs_trimming() {
      database.change(rules.no_caller(), (state, _) => state.trim_batch(forgotten))
    }

    database.erase_removed_data()
  }

  // The rows that are left were spread over the pages of all the others, so they're read afresh.
  wait_for_free_pages()
  database.open_in(data)
}

// The runtime takes a second or two to see that pages are free, and would stop requests meanwhile.
fn wait_for_free_pages() {
  for _ in 0..max_wait_for_pages.ms() / pause_between_looks.ms() {
    if not serving.lasts_past(part: settled_memory_percent, pages: 0) { return }
    _ = tasks.sleep(pause_between_looks)
  }
}

fn State.needs_trimming(self) -> Bool { @untrimmed_stops.size() > 0 }

// The revision that was made by the latest untrimmed stop that there's no room for, or else 0.
fn State.last_stop_to_forget(self) -> Int {
  var latest = Heap<Int>(), forgotten = 0
  for row in @untrimmed_stops.all() {
    latest.push(row.value(), (a, b) => a < b)
    if latest.size > max_stops and latest.pop((a, b) => a < b) is some(made) {
      forgotten = max(forgotten, made)
    }
  }

  forgotten
}

// Moves or drops a batch of the stops. A full store takes only a change that frees memory, so even
// the first batch has to know which to drop, and none may be so small that it happens to drop none.
fn State.trim_batch(edit self, forgotten: Int) {
  claim identical(self, State {
    ..old self,
    latest_stops: @latest_stops,
    untrimmed_stops: @untrimmed_stops,
    forgotten_stop: @forgotten_stop,
  })

  claim @forgotten_stop >= old @forgotten_stop
  claim @latest_stops.size() <= 10_000
  claim if (old self).is_valid() {
    every request: Fingerprint { @moves_stop_unless_stale(old self, request) }
  }

  @forgotten_stop = max(@forgotten_stop, forgotten)
  count = stops_per_batch + @untrimmed_stops.size() % stops_per_batch
  for (request, made) in @untrimmed_stops.all().limit(count).to_list() {
    @untrimmed_stops.remove(request)
    if made > @forgotten_stop { @latest_stops.put(request, made) }
  }

  @forget_oldest_stops(keep: max_stops)
}

// Whether this stop's receipt is still waiting, has moved among the latest as it was, or has gone
// and its duplicate would now be stale.
spec fn State.moves_stop_unless_stale(self, before: State, request: Fingerprint) -> Bool {
  if @untrimmed_stops.row(request) is some(made) {
    before.untrimmed_stops.row(request) == made and @latest_stops.row(request) is none
  } else {
    @latest_stops.row(request) == before.stop_receipt(request)
      or (@latest_stops.row(request) is none
        and before.stop_receipt(request) is some(made)
        and made <= @forgotten_stop)
  }
}
