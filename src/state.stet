// The stored data, and the rules that every change to it has to follow.
import server/saved_state { Tx }
import server/store

pub const official_role = 1

pub type Name = Text
  where not it.is_blank() and it.char_count() <= 200, "must have 1 to 200 characters"

// A code has only one spelling, so that a closure can't miss a harvest over a capital or a space.
pub type AreaCode = Text
  where 1 <= it.size <= 40 and it.bytes.all(byte => byte is 'A'..='Z' | '0'..='9' | '-'),
    "must be 1 to 40 capital letters, digits or hyphens"

pub data Area { name: Name }

pub type State {
  pub areas: store.Table<Text, Area> = store.Table(),  // by code
}

pub State is store.Tables

pub const database = saved_state.Database<State>.new()

pub State is saved_state.Stored {
  // This runs after every change, whichever route made it. If a rule is broken, nothing is saved.
  fn rules(before: State, after: State, edit tx: Tx) {
    State { areas } = after  // A new table won't compile until it's listed here.

    is_official = tx.role == official_role
    areas_are_added = areas.all_changes(before.areas, (_, was, _) => is_official and was is none)
    tx.guard_rule("only an official adds an area, and it never changes", areas_are_added)
  }
}
