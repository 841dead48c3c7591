// What the clients of the directory and of the app have in common.
import error
import web

// A large group may come in one piece, so this is far above the library's default.
const max_page_bytes = 1 << 30

pub fn with_retries(api: web.Client) -> web.Client {
  web.Client { ..api, timeout: 30s, retry: web.Retry { max_attempts: 3 } }
}

// Goes through every page of a list. `read_page` takes a page's cursor, which is none for the
// first, and returns that of the next, which is none or empty after the last.
pub fn read_pages(read_page: fn(Text?) -> Text? fails error.Error) {
  var next = read_page(none), used = Set<Text>()
  while next is some(cursor) and not cursor.is_empty() {
    if not used.add(cursor) { fail error.other("its pages go round in a circle") }
    next = read_page(cursor) catch e { fail error.other("page {used.size + 1}: {e}") }
  }
}

pub fn page_url(path: Url, cursor: Text?) -> Url {
  if cursor is some(text) { path.add_query_param("cursor", text) } else { path }
}

pub fn page_request() -> web.Request { web.Request { max_body: max_page_bytes, decompress: true } }

// Only a 200 is a whole page. A 206, for one, admits that it isn't.
pub fn require_200(response: web.Response) {
  if response.status != 200 {
    fail error.other("it answered {response.status} and not 200")
  }
}

pub fn no_answer() -> error.Error { error.other("there was no answer") }
