// The band's tunes, as the page shows them.
import server/backend { User }
import ./state { State }

pub type Name = state.Name

pub data ListedTune { key id: Text, name: Name }

// Someone who is waiting gets an empty list and not a refusal, since this is their first screen.
export query list(user: User, db: State) -> List<ListedTune> {
  if not state.may(user.role, :listen) { return [] }
  db.all_tunes(state.member(user)).map(((id, tune)) => ListedTune { id, name: tune.name })
}
