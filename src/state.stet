// The stored data, and the rules that every change to it has to pass.
import server/attachments
import server/saved_state { Tx }
import server/store
import ./access { Audience }
import ./address { Address }

pub type MediaType = Text where it.size <= 255

pub data Attachment {
  address: Address,
  audience: Audience,
  media_type: MediaType,
  content: attachments.File,
}

pub type State { pub attachments: store.Table<Text, Attachment> = store.Table() }
pub State is store.Tables

pub const database = saved_state.Database<State>.new()

pub State is saved_state.Stored {
  keeps_members = true
  keeps_files = true

  fn rules(before: State, after: State, edit tx: Tx) {
    // A new table won't compile until it's listed here.
    State { attachments: files } = after

    by_writer = files.all_changes(before.attachments, (_, _, _) => tx.role >= access.writer_level)
    tx.guard_rule("only a writer changes a file", by_writer)
  }
}
