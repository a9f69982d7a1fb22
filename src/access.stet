// Who may do what. A token has one role, and each handler takes the caller that it's meant for.
import error
import server/auth
import server/config
import server/http { SignedIn }
import server/verbs
import ./side { Side }

// The server library knows a role by its number. These aren't ranks: no role includes another.
pub table Role | number: Int {
  manager      | 1
  analyst      | 2
  old_system   | 3
  new_system   | 4
}

pub type Tokens { by_role: List<(Role, config.Tokens)> }

pub fn read_tokens() -> Tokens {
  by_role: List<(Role, config.Tokens)> = [
    (:manager, config.tokens_from_env("MANAGER_TOKENS")),
    (:analyst, config.tokens_from_env("ANALYST_TOKENS")),
    (:old_system, config.tokens_from_env("OLD_TOKENS")),
    (:new_system, config.tokens_from_env("NEW_TOKENS")),
  ]

  // A shared token would let one system speak for both, and a shared name would mix up two
  // callers' accounts.
  for at, (role, tokens) in by_role {
    for (other_role, others) in by_role[..at] {
      if tokens.overlaps(others) or tokens.names().any(name => others.has(name)) {
        fail error.other("the roles {other_role} and {role} share a name or a token")
      }
    }
  }

  Tokens { by_role }
}

// The server library keeps idempotency keys by account, so all of a system's names share one. These
// are chosen once and saved, so that a retry is still known after the names have changed.
pub data Accounts { legacy: Text, replacement: Text }

// Each is one of its system's names, since that's where earlier releases kept that name's keys. No
// name begins or ends with a space, so the accounts that are made up here and below are nobody's.
pub fn Tokens.first_accounts(self) -> Accounts {
  Accounts {
    legacy: @first_name(:old_system) else "old ",
    replacement: @first_name(:new_system) else "new ",
  }
}

fn Tokens.first_name(self, role: Role) -> Text? {
  (_, tokens) = try @by_role.first_where(entry => entry.0 == role)
  tokens.names().first()
}

// A person's account is their name, unless a system had that name first.
fn Accounts.of(self, role: Role, name: Str) -> Text {
  match role {
    :old_system => @legacy
    :new_system => @replacement
    :manager | :analyst => if name == @legacy or name == @replacement { " {name}" } else { name }
  }
}

// The caller's `id` is their token's name, and a change's `user_id` is their account.
pub fn Tokens.sign_in(self, accounts: Accounts, request: http.SignInRequest) -> auth.SignIn<Text> {
  for (role, tokens) in @by_role {
    if auth.verify_token(request.bearer(), tokens) is some(proof) {
      return auth.by_proof_lookup_with_id(
        proof,
        named => :found(named.id, role.number),
        name => accounts.of(role, name),
      )
    }
  }

  :unknown
}

pub check Analyst { pub caller: SignedIn<Text> }

pub Analyst is verbs.Caller<Text> {
  checks = ["analyst"]
  fn admit(take by: SignedIn<Text>, _given: (), edit _tx: verbs.NoDatabase) -> Analyst {
    if by.role != Role.analyst.number { fail error.forbidden("only an analyst may do this") }
    Analyst { caller: by }
  }
}

// Someone who may read counts and rates, but not necessarily the records behind them.
pub check Reader {}

pub Reader is verbs.Caller<Text> {
  checks = ["analyst or manager"]
  may_write = false
  fn admit(take by: SignedIn<Text>, _given: (), edit _tx: verbs.NoDatabase) -> Reader {
    if by.role != Role.analyst.number and by.role != Role.manager.number {
      fail error.forbidden("only an analyst or a manager may read this")
    }

    Reader {}
  }
}

// The token alone says which system is calling.
pub check System { pub caller: SignedIn<Text>, pub side: Side }

pub System is verbs.Caller<Text> {
  checks = ["system"]
  fn admit(take by: SignedIn<Text>, _given: (), edit _tx: verbs.NoDatabase) -> System {
    side = side_of(by.role) else fail error.forbidden("only the old or the new system may do this")
    System { caller: by, side }
  }
}

pub fn side_of(role: Int) -> Side? {
  if role == Role.old_system.number { return :legacy }
  if role == Role.new_system.number { :replacement } else { none }
}
