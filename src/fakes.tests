// Providers that tests use in place of the real servers.
import error
import tasks
import ./app { Account, App }
import ./directory { Directory, Members, Page }
import ./service

pub shared data FakeDirectory { groups: Map<Text, Members> = Map() }

pub FakeDirectory is Directory {
  fn page(self, group: Str, _cursor: Text?) -> Directory.page {
    :found(Page { members: @groups.get(group) else return :missing })
  }
}

pub shared data FakeApp { rows: List<Account> = [] }

pub FakeApp is App {
  fn accounts(self) -> App.accounts { :listed(@rows) }

  fn create(edit self, user: Str) -> App.create {
    @rows.push(Account { id: "id-{user}", user, is_enabled: true })
    :created
  }

  fn disable(edit self, account: Account) -> App.disable {
    edit row = @rows.first_where(each => each.id == account.id) else panic("no such account")
    row.is_enabled = false
    :disabled
  }

  fn enable(edit self, account: Account) -> App.enable {
    edit row = @rows.first_where(each => each.id == account.id) else panic("no such account")
    row.is_enabled = true
    :enabled
  }
}

// Delays each of the directory's answers, or each of the app's changes.
pub data Slow { delay: Duration }

pub Slow is Directory {
  fn page(self, group: Str, cursor: Text?) -> Directory.page {
    _ = tasks.sleep(@delay)
    Directory.page(group, cursor)
  }
}

pub Slow is App {
  forward accounts

  fn create(self, user: Str) -> App.create {
    _ = tasks.sleep(@delay)
    App.create(user)
  }

  fn disable(self, account: Account) -> App.disable {
    _ = tasks.sleep(@delay)
    App.disable(account)
  }

  fn enable(self, account: Account) -> App.enable {
    _ = tasks.sleep(@delay)
    App.enable(account)
  }
}

// What the app does with a change. One that dawdles fails after two minutes.
pub type Reaction = works | refuses | dawdles | hangs

pub data Moody { reactions: Map<Text, Reaction> }

pub Moody is App {
  forward accounts

  fn create(self, user: Str) -> App.create {
    if @failure(user) is some(reason) { :failed(reason) } else { App.create(user) }
  }

  fn disable(self, account: Account) -> App.disable {
    if @failure(account.user) is some(reason) { :failed(reason) } else { App.disable(account) }
  }

  fn enable(self, account: Account) -> App.enable {
    if @failure(account.user) is some(reason) { :failed(reason) } else { App.enable(account) }
  }
}

fn Moody.failure(self, user: Str) -> error.Error? {
  match @reactions[user] {
    :works => return none
    :refuses => return error.new(403)
    :dawdles => _ = tasks.sleep(2m)
    :hangs => _ = tasks.sleep(1h)
  }

  service.no_answer()
}
