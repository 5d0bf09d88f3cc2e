// What the server saves. Rows are held in memory, and each change is synced to a log on disk before
// the reply is sent.
part access
part rules
part writing

import calls
import server/backend { User }
import server/members
import server/saved_state { Tx }
import server/store
import ./roles
import ./roles { Role }

// A form shows the message that follows each `where`.
pub type UserName = Text
  where not it.is_blank() and it.char_count() <= 100, "Enter a name of up to 100 characters."

// What a tune, a section or a version is called.
pub type Name = Text
  where not it.is_blank() and it.char_count() <= 60, "Enter a name of up to 60 characters."

pub data Tune { name: Name }

// A rival band would love to hear the arrangement, so its tables are private to this module. Other
// files read them through access.stet.
pub type State {
  // By user id. Show these to others, and not email addresses.
  pub names: store.Table<Text, UserName> = store.Table(),
  tunes: store.Table<Text, Tune> = store.Table(),  // by id
}

pub State is store.Tables

pub const database = saved_state.Database<State>.new()

// Users sign in with an email address that they've shown is theirs. Their session is in a cookie.
pub const store_options: saved_state.Options = saved_state.Options {
  members: members.Options {
    token_transport: :cookie,
    names: :confirmed_emails,
    top_role: Role.arranger.rank(),  // so that an arranger who leaves can be removed by another
  },
}
