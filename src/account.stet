// Joining, signing in, and a user's own account.
import calls
import calls { Edit }
import server/backend { Password, Session, Tx, User }
import server/rate
import ./account_mail
import ./roles { Role }
import ./state { database, State }

pub type UserName = state.UserName

// How fast one account may call. It may use five seconds' worth at once.
pub const calls_per_second = 100

pub fn name_of(db: State, user_id: Str) -> UserName { db.names.get(user_id) else "Someone" }

pub data Me { name: UserName, role: Role, may_listen: Bool, may_rate: Bool, may_arrange: Bool }

export query me(user: User, db: State) -> Me {
  Me {
    name: name_of(db, user.id),
    role: roles.with_rank(user.role),
    may_listen: state.may(user.role, :listen),
    may_rate: state.may(user.role, :rate),
    may_arrange: state.may(user.role, :arrange),
  }
}

export mutation rename(edit db: State, edit tx: Tx, change: Edit<UserName>) -> UserName {
  claim db.has_same_music_as(old db)

  name = change.over(name_of(db, tx.user_id))
  db.names.put(tx.user_id, name)
  name
}

// The page calls this twice: the first call mails a code, and the second brings it. Without that, a
// stranger could take someone's address, and be let in by an arranger who goes by it. The
// function that's passed last runs in the transaction that adds the user. It can refuse them or
// save rows.
export mutation join(
  edit session: Session,
  name: UserName,
  email: Text,
  password: Password,
  code: Text?,
) by anyone {
  safe to repeat

  account_mail.check_can_send()
  backend.sign_up_with_code(edit session, email, password, code, database, (draft, user) => {
    draft.state.names.insert(user.id, name)
  })
}

const sign_ins = rate.Rate { name: "sign_ins", n: calls_per_second, burst: 5 * calls_per_second }

// The server's limit misses this call, since it's made with no session. Only a right password
// counts, so that a stranger can't use up someone else's allowance.
export mutation sign_in(edit session: Session, email: Text, password: Password) by anyone {
  safe to repeat

  id = database.members().by_name(email)?.id else "no such account"
  receipt = rate.try_charge(sign_ins, id, 1) else fail rate.over_limit_error(sign_ins, id)
  backend.sign_in(edit session, email, password, database) catch refusal {
    rate.refund(sign_ins, take receipt)
    fail refusal
  }

  rate.commit(take receipt)
}

export mutation change_password(
  edit session: Session,
  user: User,
  old_password: Password,
  new_password: Password,
) {
  backend.change_password(edit session, user, old_password, new_password, database, (_, _) => {})
}
