// The stored data, and the rules that it follows. Each change is synced to disk before its response
// is sent. The tables that keep growing are on disk, and not in memory.
import server/saved_state { Tx }
import server/store { OnDisk, Table }
import ./names { Label }

pub const max_participants = 100

pub data Participant { region: Label, client_version: Label }

pub type State {
  // By call and participant.
  pub participants: Table<(Text, Text), Participant, OnDisk> = Table(),
}

pub State is store.Tables

pub const database = saved_state.Database<State>.new()

pub State is saved_state.Stored {
  // This runs after every change, whichever route or job made it. If a rule is broken, nothing is
  // saved.
  fn rules(before: State, after: State, edit tx: Tx) {
    // A new table won't compile until it's listed here. Give it a rule, or write `name: _`.
    State { participants } = after

    same_labels = participants.all_changes(before.participants, (_, earlier, later) => {
      was = earlier else return true
      later is some(now) and now.region == was.region and now.client_version == was.client_version
    })

    tx.guard_rule("a participant keeps their region and client version", same_labels)
  }
}
