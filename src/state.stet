// What's stored, and the rules that every change to it has to follow.
import server/saved_state
import server/store

import ./declaration { Declaration }

// The declaration is stored too, so that the store's rules can check every change against it.
pub type State {
  pub readonly declaration: Frozen<Declaration> = Frozen.of(Declaration {}),
  pub readonly revision: Int = 0,
}

pub State is store.Tables

pub const database = saved_state.Database<State>.new()

pub State is saved_state.Stored {
  fn rules(_before: State, _after: State, edit _tx: saved_state.Tx) {}
}

pub fn State.declare(edit self, declaration: Declaration) { @declaration = Frozen.of(declaration) }
