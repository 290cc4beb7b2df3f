// How a coordinator tells two people with one name apart.
import ../../src/people { Account }

// By id. Only a coordinator is sent any.
pub type Accounts = Map<Text, Account>

pub fn told_apart(accounts: Accounts, id: Str, name: Str) -> Text {
  if accounts.get(id) is some(account) and account.has_namesake {
    return "{name} ({account.email})"
  }

  name
}
