// What the server saves. Rows are held in memory, and each change is synced to a log on disk before
// the reply is sent.
part access
part clearing
part judging
part rules
part saved_rows
part writing

import calls
import json { Json }
import unicode
import server/backend { User }
import server/members
import server/saved_state { Tx }
import server/store
import ../share/lengths { Length }
import ../share/limits
import ../share/scores { Stars }
import ./roles
import ./roles { Role }

// A form shows the message that follows each `where`.
pub type UserName = Text
  where not it.is_blank() and it.char_count() <= 100, "Enter a name of up to 100 characters."

// What a tune, a section or a version is called.
pub type Name = Text
  where not it.is_blank() and it.char_count() <= 60, "Enter a name of up to 60 characters."

pub type Notes = Text where it.char_count() <= 2_000, "Keep the description to 2,000 characters."

pub data Section { id: Text, name: Name }

// The sections are in playing order. `limit` is how long the competition lets it run.
pub data Tune { name: Name, sections: List<Section> = [], limit: Length? = none }

// One way to play a section. `notes` describes what's played, and each rewrite of that is a new
// take. `length` is none until this take has been timed.
pub data Version {
  tune_id: Text,
  section_id: Text,
  name: Name,
  notes: Notes,
  take_number: Int = 1,
  length: Length? = none,
}

// Saved rows and the routes' JSON call a take's number its "revision".
pub Version is store.Row { take_number as "revision" }

// Names one take of a version. A screen sends the take that it showed, to rate or to time it, so
// that the call can be refused if the version has been rewritten since.
pub data Take { id: Text, number: Int }

pub Take is Json { number as "revision" }

pub data VersionIndexes { section: store.Index<Text> }

pub VersionIndexes is store.Indexes<Text, Version> {
  fn add_keys(edit self, _id: Text, version: Version) { @section.add(version.section_id) }
}

pub type Remark = Text where it.char_count() <= 300, "Keep the remark to 300 characters."

pub data Rating { stars: Stars, remark: Remark = "" }

// The ids of the first version that was played, of the last, and of the leader. For a rating of one
// version the first two are the same. Since this is the key, a leader can't have two ratings.
pub type RatingKey = (Text, Text, Text)

// Finds a version's own ratings, and those of the joins into it and out of it.
pub data RatingIndexes { version: store.Index<Text> }

pub RatingIndexes is store.Indexes<RatingKey, Rating> {
  fn add_keys(edit self, key: RatingKey, _rating: Rating) {
    @version.add(key.0)
    if key.1 != key.0 { @version.add(key.1) }
  }
}

// What's last known of the link in an invitation. Disabling the person ends the link, and `cut_off`
// is saved when they're enabled again.
pub type Link = sent(Moment) | cut_off

// A rival band would love to hear the arrangement, so its tables are private to this module. Other
// files read them through access.stet.
pub type State {
  // By user id. Show these to others, and not email addresses.
  pub names: store.Table<Text, UserName> = store.Table(),
  // The next two are about an invitation, by the invited person's id. They're apart because they
  // came in different releases, so an old invitation may have a row in either, or in neither.
  pub senders: store.Table<Text, Text> = store.Table(),  // the id of the arranger who last sent it
  pub links: store.Table<Text, Link> = store.Table(),
  tunes: store.Table<Text, Tune> = store.Table(),                                        // by id
  versions: store.Table<Text, Version, store.InMemory, VersionIndexes> = store.Table(),  // by id
  ratings: store.Table<RatingKey, Rating, store.InMemory, RatingIndexes> = store.Table(),
}

pub State is store.Tables

pub const database = saved_state.Database<State>.new()

// Users sign in with an email address that they've shown is theirs. Their session is in a cookie.
pub const store_options: saved_state.Options = saved_state.Options {
  members: members.Options {
    token_transport: :cookie,
    names: :confirmed_emails,
    top_role: Role.arranger.rank(),  // so that an arranger who leaves can be removed by another
  },
}

pub fn Tune.position_of(self, section_id: Str) -> Size? {
  @sections.find_where(section => section.id == section_id)
}
