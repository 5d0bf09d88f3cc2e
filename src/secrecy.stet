// Proves that a refusal gives away neither the music nor a remark. Nothing calls this code. Add a
// case to `Call` for each new export that reads or changes the music.
import calls { CallError, Edit, Seen }
import error
import server/backend { Tx, User }
import ../share/lengths { Length }
import ../share/scores { Stars }
import ./arranging
import ./outlines { Name, Notes, Outline, Section, Take, Version }
import ./ratings
import ./ratings { Remark, RunThrough, Subject }
import ./standings
import ./state { State }

// ## Outsiders

// The exports that refuse an outsider, each with its arguments. `tunes.list` has its own claim,
// since it gives them an empty list.
pub type Call =
  | standings(id: Text)
  | outline(id: Text)
  | add_tune(name: Name)
  | rename_tune(id: Text, change: Edit<Name>)
  | set_limit(id: Text, change: Edit<Length?>)
  | remove_tune(seen: Seen<Outline>)
  | add_section(tune_id: Text, name: Name)
  | rename_section(tune_id: Text, id: Text, change: Edit<Name>)
  | move_section(tune_id: Text, id: Text, before: Text?)
  | remove_section(tune_id: Text, seen: Seen<Section>)
  | add_version(tune_id: Text, section_id: Text, name: Name, notes: Notes, length: Length?)
  | rename_version(id: Text, change: Edit<Name>)
  | set_length(timed: Take, change: Edit<Length?>)
  | rewrite_version(seen: Seen<Version>, notes: Notes, length: Length?)
  | remove_version(seen: Seen<Version>)
  | rate(subject: Seen<Subject>, stars: Stars?)
  | rate_run_through(listed: RunThrough, stars: Stars)
  | remark(subject: Subject, change: Edit<Remark>)

// Every call gets the same refusal, whatever its arguments are and whatever the band has saved.
pub fn refuses_an_outsider(user: User, edit db: State, edit tx: Tx, call: Call) -> ProofOnly<Bool>
    fails nothing {
  claim if not state.is_in_band(user) and (old tx).role == user.role { result }

  make(user, edit db, edit tx, call) catch failure {
    return match failure {
      CallError(refusal) => proof_only(identical(refusal, calls.forbidden(state.not_let_in)))
      else => proof_only(false)
    }
  }

  proof_only(false)
}

fn make(user: User, edit db: State, edit tx: Tx, call: Call) {
  match call {
    :standings(id) => _ = standings.of_tune(user, db, id)
    :outline(id) => _ = arranging.outline(user, db, id)
    :add_tune(name) => _ = arranging.add_tune(edit db, edit tx, name)
    :rename_tune(id, change) => _ = arranging.rename_tune(user, edit db, edit tx, id, change)
    :set_limit(id, change) => _ = arranging.set_limit(user, edit db, edit tx, id, change)
    :remove_tune(seen) => arranging.remove_tune(user, edit db, edit tx, seen)
    :add_section(tune_id, name) => _ = arranging.add_section(edit db, edit tx, tune_id, name)
    :rename_section(tune_id, id, change) =>
      _ = arranging.rename_section(user, edit db, edit tx, tune_id, id, change)
    :move_section(tune_id, id, before) =>
      arranging.move_section(edit db, edit tx, tune_id, id, before)
    :remove_section(tune_id, seen) =>
      arranging.remove_section(user, edit db, edit tx, tune_id, seen)
    :add_version(tune_id, section_id, name, notes, length) =>
      _ = arranging.add_version(edit db, edit tx, tune_id, section_id, name, notes, length)
    :rename_version(id, change) => _ = arranging.rename_version(user, edit db, edit tx, id, change)
    :set_length(timed, change) => _ = arranging.set_length(user, edit db, edit tx, timed, change)
    :rewrite_version(seen, notes, length) =>
      arranging.rewrite_version(user, edit db, edit tx, seen, notes, length)
    :remove_version(seen) => arranging.remove_version(user, edit db, edit tx, seen)
    :rate(subject, stars) => ratings.rate(edit db, edit tx, subject, stars)
    :rate_run_through(listed, stars) =>
      _ = ratings.rate_run_through(edit db, edit tx, listed, stars)
    :remark(subject, change) => _ = ratings.remark(edit db, edit tx, subject, change)
  }
}

// ## Remarks
// The claims on `standings.of_tune` say whose ratings it shows. A leader's changes also read the
// ratings.

// What one leader writes.
pub data Written { subject: Subject, change: Edit<Remark> }

// What another leader then sends.
type LeadersCall =
  | rate(subject: Subject, stars: Stars?)
  | remark(subject: Subject, change: Edit<Remark>)
  | rate_run_through(listed: RunThrough, stars: Stars)

// Whatever the remark says, the other leader gets the same answer when they rate or remark.
pub fn remark_changes_no_answer(
  db: State,
  edit writer: Tx,
  written: Written,
  edit tx: Tx,
  subject: Subject,
  stars: Stars?,
  change: Edit<Remark>?,
) -> ProofOnly<Bool> fails nothing {
  claim if (old writer).user_id != (old tx).user_id { result }

  remarked = with_remark(copy db, edit writer, written) else return proof_only(true)
  call: LeadersCall = if change is some(remark) {
    :remark(subject, remark)
  } else {
    :rate(subject, stars)
  }

  answers_agree(db, remarked, edit tx, call)
}

// The same goes for a run-through. It has its own proof, since one for all three takes too long.
pub fn remark_changes_no_count(
  db: State,
  edit writer: Tx,
  written: Written,
  edit tx: Tx,
  listed: RunThrough,
  stars: Stars,
) -> ProofOnly<Bool> fails nothing {
  claim if (old writer).user_id != (old tx).user_id { result }

  remarked = with_remark(copy db, edit writer, written) else return proof_only(true)

  // A run-through goes by what can be rated and what has been, and a remark changes neither.
  prove remarked.has_same_stars_as(db)
  prove every subject in listed { remarked.can_be_rated(subject) == db.can_be_rated(subject) }
  spec keys = state.keys_of(listed, tx.user_id)
  prove remarked.count_unrated(keys) == db.count_unrated(keys)
  answers_agree(db, remarked, edit tx, :rate_run_through(listed, stars))
}

// The rows as they'd be after that remark, or none if it's refused.
fn with_remark(take db: State, edit writer: Tx, written: Written) -> State? {
  _ = ratings.remark(edit db, edit writer, written.subject, written.change) catch _ { return none }
  db
}

fn answers_agree(db: State, other: State, edit tx: Tx, call: LeadersCall) -> ProofOnly<Bool> {
  first = answer(copy db, edit tx, call)
  second = answer(copy other, edit tx, call)
  proof_only(identical(first, second))
}

type Answer = rated | remarked(Remark) | counted(Int) | refused(CallError) | failed(error.Error)

// allow(lost-edit): only the answer matters, and not what the call saves.
fn answer(take db: State, edit tx: Tx, call: LeadersCall) -> Answer {
  {
    match call {
      :rate(subject, stars) => {
        ratings.rate(edit db, edit tx, Seen.of(subject), stars)
        Answer.rated
      }
      :remark(subject, change) => :remarked(ratings.remark(edit db, edit tx, subject, change))
      :rate_run_through(listed, stars) =>
        :counted(ratings.rate_run_through(edit db, edit tx, listed, stars))
    }
  } catch failure {
    match failure {
      CallError(refusal) => :refused(refusal)
      error.Error(other) => :failed(other)
    }
  }
}
