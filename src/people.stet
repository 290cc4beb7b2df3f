// What coordinators do to people's accounts. Nobody can disable their own, so one is always left.
//
// Nothing here sets a password or an address, since whoever can do that can sign in as anyone, and
// read what's private to them. People choose their own passwords, by a link that's mailed to them.
import calls { Edit }
import fields
import unicode
import server/backend { After, Staff, Tx }
import server/members
import server/password_reset
import ./account_mail
import ../share/roles { Role, coordinator_rank }
import ./state { database, Person, State }

pub type Name = state.Name

// If the role went to whoever came first, a stranger could take over a new server. If no
// coordinator can sign in, a new ADMIN_EMAIL adds another, who can then disable the old ones.
pub fn add_first_coordinator() {
  members.add_admin_from_env_with(
    "ADMIN_EMAIL",
    "ADMIN_PASSWORD",
    database,
    coordinator_rank,
    (draft, admin) => {
      if draft.tx.role < coordinator_rank { panic("this change is made as the new coordinator") }
      draft.state.people.insert(admin.id, Person { name: "Coordinator", role: :coordinator })
    },
  )
}

// The id lets a coordinator's page add the address of someone who has a namesake.
pub data Who { id: Text, name: Text }

pub type Status = active | invited | disabled

pub data Account {
  key id: Text,
  name: Name,
  email: Text,
  role: Role,
  status: Status,
  is_me: Bool,
  has_namesake: Bool = false,
}

pub Account is fields.Fields

export query list(staff: Staff) -> List<Account> {
  var accounts = database.members().list().items.filter_map(member => {
    person = try database.state().people.get(member.id)
    Account {
      id: member.id,
      name: person.name,
      email: member.name,
      role: person.role,
      status: if member.disabled { :disabled } else if member.invited { :invited } else { :active },
      is_me: member.id == staff.id,
    }
  })

  var counts = Map<Text, Int>()
  for account in accounts { counts.get_or_insert(name_key(account.name), 0) += 1 }
  for edit account in accounts {
    account.has_namesake = counts.get(name_key(account.name)) != 1
  }

  accounts
}

// Capitals don't tell two people apart, and nor do spaces or characters that take no room.
fn name_key(name: Str) -> Text {
  visible = unicode.split_where(name, unicode.is_default_ignorable).join("")
  unicode.name_key(unicode.words(visible).join(" "))
}

// Adds someone, and mails them a link. Until they've used it, inviting them again sends a new one.
// Checking the mail settings needs a port, which a transaction can't use. So this returns `After`,
// and Invitation's `save` is the transaction.
export mutation invite(_: Staff, name: Name, email: Text, role: Role) -> After<Invitation, ()> {
  account_mail.check_can_send()
  After(Invitation { name, email, role })
}

data Invitation { name: Name, email: Text, role: Role }

Invitation is backend.Change {
  fn save(self, staff: Staff, edit db: State, edit tx: Tx) {
    member = password_reset.invite(edit tx, @email, members.as_staff(staff), database)
    if db.people.get(member.id) is some(earlier) {
      if earlier.role == @role { return }
      fail calls.invalid("That address has already been invited as a {earlier.role.name}.")
    }

    members.set_role(edit tx, member.id, @role.rank(), members.as_staff(staff), database)
    db.people.insert(member.id, Person { name: @name, role: @role })
  }
}

// Removes the account of someone who hasn't accepted, which ends their link and frees their
// address. Their name stays, since a student may already have written to them.
export mutation withdraw(staff: Staff, edit db: State, edit tx: Tx, id: Text) {
  if db.has_conversations(id) {
    fail calls.invalid("They're already in a conversation, so disable their account instead.")
  }

  members.withdraw_invitation(edit tx, id, members.as_staff(staff), database)
  db.people.put(id, Person { ..find(db, id), is_disabled: true })
}

// People can't rename themselves, or a mentor could pass for the chaperone.
export mutation rename(_: Staff, edit db: State, id: Text, name: Edit<Name>) -> Name {
  var person = find(db, id)
  person.name = name.over(person.name)
  db.people.put(id, person)
  person.name
}

// For someone who has left. They're signed out and can't sign in, and their messages stay.
export mutation set_disabled(
  staff: Staff,
  edit db: State,
  edit tx: Tx,
  id: Text,
  is_disabled: Bool,
) {
  db.people.put(id, Person { ..find(db, id), is_disabled })
  if is_disabled {
    members.disable(edit tx, id, members.as_staff(staff), database)
  } else {
    members.enable(edit tx, id, members.as_staff(staff), database)
  }
}

fn find(db: State, id: Str) -> Person {
  db.people.get(id) else fail calls.not_found("There's no such person.")
}
