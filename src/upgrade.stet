// Trims data in layout 2, whose receipts for every stop may fill memory and more.
import serving
import tasks
import server/rules
import server/saved_state { OpenStore }
import ./state { database, State }

// Returns the store, with no untrimmed stops left in it. If it's cut short, the next start carries
// on.
pub fn trimmed(take opened: OpenStore<State>, data: Path) -> OpenStore<State> {
  needs_trimming = with saved_state.Store = edit opened { database.state().needs_trimming() }
  if not needs_trimming { return opened }

  with saved_state.Store = take opened {
    forgotten = database.state().last_stop_to_forget()
    while database.state().needs_trimming() {
      database.change(rules.no_caller(), (state, _) => state.trim_batch(forgotten))
    }

    database.erase_removed_data()
  }

  // The rows that are left were spread over the pages of all the others, so they're read afresh.
  wait_for_free_pages()
  database.open_in(data)
}

// The runtime takes a second or two to see that pages are free, and would stop requests meanwhile.
fn wait_for_free_pages() {
  for _ in 0..50 {
    if not serving.lasts_past(25, 0) { return }
    _ = tasks.sleep(100ms)
  }
}
