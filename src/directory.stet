// The company directory, which says who and what is directly in a group.
import error
import json { Json }
import web
import ./names
import ./service

// A group's direct members: people by their user names, and other groups by their names.
pub data Members { users: List<Text> = [], groups: List<Text> = [] }

// Some of a group's members, and the cursor of the page after this one.
pub data Page { members: Members, next: Text? = none }

pub port Directory {
  // While the directory syncs, it may leave members out without saying so. `cursor` is none for the
  // first page, and only that can be `missing`. A page that can't be used may still list some
  // users.
  page(group: Str, cursor: Text?) within forever
    -> found(Page) | missing | failed(error.Error, listed: List<Text>)
}

// Reads all of a group's pages, and returns none if there's no such group.
pub fn read_members(group: Str) -> Members? {
  claim before Directory.page(asked, _) { asked == group }

  var members = Members {}, is_missing = false
  service.read_pages(cursor => match Directory.page(group, cursor) {
    :found(page) => {
      members.users.extend(page.members.users)
      members.groups.extend(page.members.groups)
      page.next
    }
    :missing if cursor is none => {
      is_missing = true
      none
    }
    :failed(reason, _) => fail reason
    :missing | :timed_out | :canceled | :malformed => fail service.no_answer()
  })

  if is_missing { none } else { members }
}

// It refuses an answer that a cache has held for `lifetime` or longer.
pub type HttpDirectory { api: web.Client, lifetime: Duration }

pub fn HttpDirectory.from_env(lifetime: Duration) -> HttpDirectory {
  api = web.from_env(url: "DIRECTORY_URL", bearer: "DIRECTORY_TOKEN")
  HttpDirectory { api: service.with_retries(api), lifetime }
}

pub HttpDirectory is Directory {
  fn page(self, group: Str, cursor: Text?) -> Directory.page {
    // The name goes in the query, since a path can't hold every name.
    request = uncached_request()
    sent = @api.send(service.page_url("/members?group={group}", cursor), request)
    if sent is :response(answer) {
      require_fresh(answer, @lifetime) catch e { return :failed(e, listed_users(answer)) }
      if cursor is none and says_missing(answer) { return :missing }
    }

    response = sent.require_success(request) catch e { return :failed(e, []) }
    page = parse_page(response) catch e { return :failed(e, listed_users(response)) }
    :found(page)
  }
}

// With `truncate_body`, a 404 whose body breaks off still shows its Age. But a page that is too
// large is then cut short and doesn't fail, so `parse_page` has to look for that.
fn uncached_request() -> web.Request {
  web.Request {
    ..service.page_request(),
    headers: [("cache-control", "no-cache")],
    truncate_body: true,
  }
}

fn says_missing(response: web.Response) -> Bool { response.status is 404 | 410 }

// The lists have no defaults, so that some other JSON can't pass for an empty group.
data Body is Json { users: List<Text>, groups: List<Text>, next: Text? }

fn parse_page(response: web.Response) -> Page {
  service.require_200(response)
  if response.truncated {
    fail error.other("the response was too large, at over 1 GiB")
  }

  Body { users, groups, next } = response.parse_json<Body>()
  Page { members: Members { users: without_blanks(users), groups }, next }
}

fn require_fresh(response: web.Response, lifetime: Duration) {
  if response.headers.all("age").first_where(age => is_too_old(age, lifetime)) is some(age) {
    fail error.other("its answer's Age is {age} s, which is the lifetime or more")
  }
}

// Whether an Age header has a whole number of seconds, which is the lifetime or more.
fn is_too_old(age: Str, lifetime: Duration) -> Bool {
  if age.is_empty() or not age.bytes.all(byte => byte.is_digit()) { return false }
  seconds = age.to_int() else return true  // It's too large for an Int.
  Duration.from_seconds(seconds) >= lifetime
}

data Listed is Json { users: List<Text> }

// The users that can be made out in a page that can't be used.
fn listed_users(response: web.Response) -> List<Text> {
  if not response.ok() { return [] }
  without_blanks(response.parse_json<Listed>().users) catch _ { [] }
}

fn without_blanks(take users: List<Text>) -> List<Text> {
  users.retain(user => not names.is_blank(user))
  users
}
