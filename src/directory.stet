// The company directory, which says who and what is directly in a group.
import error
import json { Json }
import web
import ./service

// A group's direct members: people by their user names, and other groups by their names.
pub data Members { users: List<Text> = [], groups: List<Text> = [] }

pub port Directory {
  // While the directory syncs, it may leave members out without saying so.
  members(group: Str) within forever -> found(Members) | missing | failed(error.Error)
}

pub type HttpDirectory { api: web.Client }

pub fn HttpDirectory.from_env() -> HttpDirectory {
  api = web.from_env(url: "DIRECTORY_URL", bearer: "DIRECTORY_TOKEN")
  HttpDirectory { api: service.with_retries(api) }
}

// The lists have no defaults, so that some other JSON can't pass for an empty group.
data Page is Json { users: List<Text>, groups: List<Text>, next: Text? }

pub HttpDirectory is Directory {
  fn members(self, group: Str) -> Directory.members {
    var members = Members {}

    // The name goes in the query, since a path can't hold every name.
    service.read_pages<Page>(@api, "/members?group={group}", page => {
      members.users.extend(page.users)
      members.groups.extend(page.groups)
      page.next
    }) catch e {
      return if e.cause is :missing { :missing } else { :failed(e) }
    }

    :found(members)
  }
}
