// A stop may be late, so its revision can't keep its duplicate from being applied. It has a second
// receipt for that, under its own request. When that goes, every revision that it could have been
// based on becomes too old for a stop.
part of state

const max_stops = 10_000

pub fn State.revisions(self) -> Revisions {
  oldest = if @setup.running {
    // An older stop would undo a start that its sender never saw, or might, if it wasn't recorded.
    max(@started_at, @recorded_since())
  } else {
    // An older one might be the duplicate of a stop that has no receipt of either kind.
    min(@revision - max_receipts, @recorded_since())
  }

  // One from before the forgotten stop might be that stop's duplicate, or an earlier one's.
  Revisions { current: @revision, oldest_for_stop: max(max(oldest, @forgotten_stop), 1) }
}

fn State.recorded_since(self) -> Int { @upgraded_at else @revision }

fn State.made_by_stop(self, request: Fingerprint) -> Int? {
  @latest_stops.get(request) else @untrimmed_stops.get(request)
}

fn State.forget_oldest_stops(edit self, keep: Size) {
  claim identical(self, State {
    ..old self,
    latest_stops: @latest_stops,
    forgotten_stop: @forgotten_stop,
  })

  claim @latest_stops.size() == min((old @latest_stops).size(), keep)
  claim @forgotten_stop >= old @forgotten_stop
  claim every request: Fingerprint { @keeps_stop_unless_stale(old self, request) }
  claim if (old @latest_stops).size() <= keep { @forgotten_stop == old @forgotten_stop }
  claim every request: Fingerprint {
    if @latest_stops.row(request) is some(made) {
      @forgotten_stop <= max(old @forgotten_stop, made)
    }
  }

  while @latest_stops.size() > keep {
    (request, made) = @oldest_stop()
    @latest_stops.remove(request)
    @forgotten_stop = max(@forgotten_stop, made)
  }
}

fn State.oldest_stop(self) -> (Fingerprint, Int) {
  proved require @latest_stops.size() > 0
  claim @latest_stops.row(result.0) == result.1
  claim every other: Fingerprint {
    if @latest_stops.row(other) is some(made) { result.1 <= made }
  }

  // `to_list` would give the row too, but a proof can't rule out the store's check that it's there.
  request = @latest_stops.all_by(it => it.made).limit(1).keys()[0]
  (request, @latest_stops.get(request) else panic("an index has only keys that have rows"))
}

spec fn State.stop_receipt(self, request: Fingerprint) -> Int? {
  @latest_stops.row(request) else @untrimmed_stops.row(request)
}

// Whether this stop's receipt is as it was, or has gone and its duplicate would now be stale.
spec fn State.keeps_stop_unless_stale(self, before: State, request: Fingerprint) -> Bool {
  match (before.latest_stops.row(request), @latest_stops.row(request)) {
    (some(made), none) => made <= @forgotten_stop
    (was, now) => was == now
  }
}

// Whether the request got its own receipt among those of the last 10,000 stops. A revision gets too
// old only when a receipt has to go, and no sooner than that's needed.
spec fn State.adds_stop(self, before: State, request: Fingerprint) -> Bool {
  @latest_stops.row(request) == @revision
    and @latest_stops.size() == min(before.latest_stops.size() + 1, 10_000)
    and @forgotten_stop >= before.forgotten_stop
    and (before.latest_stops.size() >= 10_000 or @forgotten_stop == before.forgotten_stop)
    and (every other: Fingerprint { other == request or @keeps_stop_unless_stale(before, other) })
    and every other: Fingerprint {
      if other != request and @latest_stops.row(other) is some(made) {
        @forgotten_stop <= max(before.forgotten_stop, made)
      }
    }
}

spec fn State.has_same_stops(self, before: State) -> Bool {
  identical(@latest_stops, before.latest_stops) and @forgotten_stop == before.forgotten_stop
}

// Whether a stop on this revision can't undo a start, or have had a receipt that's now gone.
spec fn State.is_safe_to_stop_from(self, revision: Int) -> Bool {
  undoes_start = @setup.running and revision < @started_at
  lacks_records = revision < @forgotten_stop
    or (revision < @recorded_since() and (@setup.running or @revision - revision > 10_000))
  1 <= revision <= @revision and not undoes_start and not lacks_records
}
