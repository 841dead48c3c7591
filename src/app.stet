// The app's admin API, which lists, creates and disables accounts.
pub data Account { id: Text, user: Text, is_enabled: Bool }
