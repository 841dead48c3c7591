// The company directory, which says who and what is directly in a group.
import error
import json { Json }
import web
import ./service

// A group's direct members: people by their user names, and other groups by their names.
pub data Members { users: List<Text> = [], groups: List<Text> = [] }

// Some of a group's members, and the cursor of the page after this one.
pub data Page { members: Members, next: Text? = none }

pub port Directory {
  // While the directory syncs, it may leave members out without saying so. `cursor` is none for the
  // first page, and only that can be `missing`. A page that can't be used may still list some
  // users.
  page(group: Str, cursor: Text?) within forever
    -> found(Page) | missing | failed(error.Error, listed: List<Text>)
}

// Reads all of a group's pages, and returns none if there's no such group.
pub fn read_members(group: Str) -> Members? {
  claim before Directory.page(asked, _) { asked == group }

  var members = Members {}, is_missing = false
  service.read_pages(cursor => match Directory.page(group, cursor) {
    :found(page) => {
      members.users.extend(page.members.users)
      members.groups.extend(page.members.groups)
      page.next
    }
    :missing if cursor is none => {
      is_missing = true
      none
    }
    :failed(reason, _) => fail reason
    :missing | :timed_out | :canceled | :malformed => fail error.other("there was no answer")
  })

  if is_missing { none } else { members }
}

pub type HttpDirectory { api: web.Client }

pub fn HttpDirectory.from_env() -> HttpDirectory {
  api = web.from_env(url: "DIRECTORY_URL", bearer: "DIRECTORY_TOKEN")
  HttpDirectory { api: service.with_retries(api) }
}

// The lists have no defaults, so that some other JSON can't pass for an empty group.
data Body is Json { users: List<Text>, groups: List<Text>, next: Text? }
data Listed is Json { users: List<Text> }

pub HttpDirectory is Directory {
  fn page(self, group: Str, cursor: Text?) -> Directory.page {
    // The name goes in the query, since a path can't hold every name.
    response = service.get_page(@api, "/members?group={group}", cursor) catch e {
      return if e.cause is :missing and cursor is none { :missing } else { :failed(e, []) }
    }

    Body { users, groups, next } = service.parse_page<Body>(response) catch e {
      return :failed(e, listed_users(response))
    }

    :found(Page { members: Members { users, groups }, next })
  }
}

// The users that can be made out in a page that can't be used.
fn listed_users(response: web.Response) -> List<Text> {
  (response.parse_json<Listed>().users) catch _ { [] }
}
