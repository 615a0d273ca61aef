// What the server saves. Rows are held in memory, and each change is synced to a log on disk before
// the reply is sent.
part access
part changes
part counts
part knowledge
part lookups
part rules
part rules/accounts, rules/assignments, rules/calls, rules/entries, rules/exchanges
part rules/handovers, rules/stories, rules/topics
part state_lemmas
part state_spec

import calls
import codec
import unicode
import server/backend { User }
import server/members { Members }
import server/private_rows { Private }
import server/saved_state { Tx }
import server/store
import ../share/obstacles { Obstacle }
import ../share/texts { TopicId }
import ./board_spec
import ./call_spec { has_overdue, shows_call, lists_calls, may_take, sees_call }
import ./letters
import ./rescue { Readiness }
import ./roles { Role }
import ./rows {
  Account, Assignment, AssignmentIndexes, Call, CallIndexes, Entry, Exchange, Handover,
  HandoverIndexes, HandoverReason, Place, Request, Seat, Story,
}
import ./topics { Topics }

// A form shows the message that follows each `where`.
pub type UserName = Text
  where not it.is_blank() and it.char_count() <= 100, "Enter a name of up to 100 characters."

// Names that differ only in their capitals have the same key.
pub data NameIndexes { key: store.Index<Text> }

pub NameIndexes is store.Indexes<Text, UserName> {
  fn add_keys(edit self, _id: Text, name: UserName) { @key.add(unicode.name_key(name)) }
}

// Every member may see the public tables. The others are read through access.stet, and changed
// through changes.stet.
pub type State {
  // By user id. Show these to others, and not email addresses.
  pub names: store.Table<Text, UserName, store.InMemory, NameIndexes> = store.Table(),
  pub departed: store.Table<Text, Moment> = store.Table(),     // when each account was disabled
  pub exchanges: store.Table<Text, Exchange> = store.Table(),  // by id
  pub seats: store.Table<Place, Seat> = store.Table(),
  entries: store.Table<Place, Entry> = store.Table(),

  // By user id. A query that read the accounts themselves couldn't have its reply proved.
  accounts: store.Table<Text, Account> = store.Table(),

  // These are by recipient, so no recipient can have two active writers.
  assignments: store.Table<Place, Assignment, store.InMemory, AssignmentIndexes> = store.Table(),

  // These are by the id of the assignment that ended.
  handovers: store.Table<Text, Handover, store.InMemory, HandoverIndexes> = store.Table(),

  // These are by recipient too, so no request can have two open calls.
  latest_calls: store.Table<Place, Call, store.InMemory, CallIndexes> = store.Table(),

  // Each belongs to its recipient. A request has been delivered if it has a row here.
  stories: store.Table<Place, Private<Story>> = store.Table(),

  // A story that's sent back moves here for its writer to read, under its handover's id.
  returned_stories: store.Table<Text, Private<Story>> = store.Table(),
}

pub State is store.Tables

pub const database = saved_state.Database<State>.new()

// Users sign in with an email address that they've shown is theirs. Their session is in a cookie.
pub const store_options: saved_state.Options = saved_state.Options {
  members: members.Options {
    token_transport: :cookie,
    names: :confirmed_emails,
    // Admins can demote or disable each other, so that one who leaves can be removed.
    top_role: Role.admin.rank(),
  },
}
