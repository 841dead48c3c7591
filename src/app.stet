// The app's admin API, which lists, creates and disables accounts.
import error

pub data Account { id: Text, user: Text, is_enabled: Bool }

pub port App {
  accounts() within forever -> listed(List<Account>) | failed(error.Error)

  // `exists` means that the user has an account already, perhaps from a call whose reply was lost.
  create(user: Str) within forever -> created | exists | failed(error.Error)
  disable(account: Account) within forever -> disabled | failed(error.Error)
}
