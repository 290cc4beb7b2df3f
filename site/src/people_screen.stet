// The coordinator's list of accounts. For anyone else the query is refused.
import avatar { Avatar }
import icons { Icon }
import extra/data_table { DataTable }
import widgets/dialog
import widgets/menus
import widgets/toasts
import ../../src/people { Account, Status }
import ./layout { Shell }
import ./people_forms { InviteDialog, RenameDialog }

view PeopleScreen() at "/people" in Shell {
  live everyone = await Server.people.list()
  live columns = [
    data_table.column("name", "Name"),
    data_table.column("email", "Email"),
    data_table.column("role", "Role", filter: true),
    data_table.column("status", "Status", filter: true),
    data_table.actions_column("Actions"),
  ]
  live table = data_table.table(@everyone, account => account.id, @columns, default_sort: "name")
  var is_inviting = false
  var renaming_id: Text? = none

  <title>"People"</title>
  <main class="flow">
    <header>
      <hgroup><h1>"People"</h1><p>"Nobody can sign in until you've invited them."</p></hgroup>
      <button class="primary" on.click={@is_inviting = true}>
        <Icon name={icons.user_plus}/>
        "Invite someone"
      </button>
    </header>
    <DataTable table={@table} label="People">
      view cell(account, field) {
        match field {
          "name" => <span class="person"><Avatar name={account.name}/>{account.name}</span>
          "status" => <span class="status {tone(account.status)}">
            {@table.cell_text(account, field)}
          </span>
          "actions" => <AccountActions account={account} on.rename={@renaming_id = account.id}/>
          else => "{@table.cell_text(account, field)}"
        }
      }
    </DataTable>
    if @is_inviting { <InviteDialog on.close={@is_inviting = false}/> }
    if @everyone.first_where(account => account.id == @renaming_id) is some(account) {
      <RenameDialog key={account.id} account={account} on.close={@renaming_id = none}/>
    }
  </main>
}

table tone(status: Status) -> Literal {
  :active   => "success"
  :invited  => "warning"
  :disabled => "danger"
}

view AccountActions(account: Account, on.rename) {
  action invite_again() {
    skip if running

    await Server.people.invite(account.name, account.email, account.role)
    toasts.show("A new invitation is on its way to {account.email}.", kind: :success)
  }

  action disable() {
    skip if running

    detail = "They'll be signed out, and can't sign in until you enable them. Their messages stay."
    if await dialog.confirm(
      "Disable {account.name}?",
      detail: detail,
      accept: "Disable",
      is_destructive: true,
    ) {
      await Server.people.set_disabled(account.id, true)
    }
  }

  <menus.Menu class="ghost icon small" aria-label="Actions for {account.name}">
    view label() { <Icon name={icons.ellipsis}/> }
    <menus.MenuItem on.click={on.rename()}>"Rename"</menus.MenuItem>
    if account.status is :invited {
      <menus.MenuItem on.click={invite_again()}>"Send the invitation again"</menus.MenuItem>
      <menus.MenuItem on.click={await Server.people.withdraw(account.id)}>
        "Withdraw the invitation"
      </menus.MenuItem>
    }
    if account.status is :disabled {
      <menus.MenuItem on.click={await Server.people.set_disabled(account.id, false)}>
        "Enable"
      </menus.MenuItem>
    } else if not account.is_me {
      <menus.MenuItem on.click={disable()}>"Disable…"</menus.MenuItem>
    }
  </menus.Menu>
}
