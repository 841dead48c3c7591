// The app's admin API, which lists, creates, disables and enables accounts.
import error
import json { Json }
import web
import ./service

pub data Account { id: Text, user: Text, is_enabled: Bool }
Account is Json { is_enabled as "enabled" }

pub port App {
  accounts() within forever -> listed(List<Account>) | failed(error.Error)

  // `exists` means that the user has an account already, perhaps from a call whose reply was lost.
  create(user: Str) within forever -> created | exists | failed(error.Error)
  disable(account: Account) within forever -> disabled | failed(error.Error)
  enable(account: Account) within forever -> enabled | failed(error.Error)
}

pub type HttpApp { api: web.Client }

pub fn HttpApp.from_env() -> HttpApp {
  HttpApp { api: service.with_retries(web.from_env(url: "APP_URL", bearer: "APP_TOKEN")) }
}

data Page is Json { accounts: List<Account>, next: Text? }
data NewAccount is Json { user: Text }
data AccountChange is Json { enabled: Bool }

pub HttpApp is App {
  fn accounts(self) -> App.accounts {
    // An account can be on two pages if the list changes while it's read.
    var by_id = Map<Text, Account>()
    service.read_pages(cursor => {
      page = @get_page(cursor)
      for account in page.accounts { by_id[account.id] = account }
      page.next
    }) catch e {
      return :failed(e)
    }

    :listed(by_id.values())
  }

  // This is safe to send again, because the app refuses a second account for one user.
  fn create(self, user: Str) -> App.create {
    body = json.encode(NewAccount { user })
    call = web.Request { method: "POST", body: :json(body), effect: :repeatable }
    _ = @api.request("/accounts", call) catch e {
      return if e.code == "409" { :exists } else { :failed(e) }
    }

    :created
  }

  fn disable(self, account: Account) -> App.disable {
    @set_enabled(account, false) catch e { return :failed(e) }
    :disabled
  }

  fn enable(self, account: Account) -> App.enable {
    @set_enabled(account, true) catch e { return :failed(e) }
    :enabled
  }
}

fn HttpApp.get_page(self, cursor: Text?) -> Page {
  response = @api.request(service.page_url("/accounts", cursor), service.page_request())
  service.require_200(response)
  response.parse_json<Page>()
}

fn HttpApp.set_enabled(self, account: Account, enabled: Bool) {
  body = json.encode(AccountChange { enabled })
  call = web.Request { method: "PATCH", body: :json(body), effect: :repeatable }
  _ = @api.request("/accounts/{account.id}", call)
}
