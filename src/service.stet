// What the clients of the directory and of the app have in common.
import error
import json { Json }
import web

// A large group may come in one piece, so this is far above the library's default.
const max_page_bytes = 1 << 30

pub fn with_retries(api: web.Client) -> web.Client {
  web.Client { ..api, timeout: 30s, retry: web.Retry { max_attempts: 3 } }
}

// Reads every page of a list. `add` takes a page's items, and returns the cursor of the next page,
// which is none or empty after the last. Only a 404 or a 410 for the first page fails as
// `:missing`.
pub fn read_pages<Page: Json + Owned>(api: web.Client, path: Url, add: fn(take Page) -> Text?) {
  var next = add(read_page<Page>(api, path)), used = Set<Text>()
  while next is some(cursor) and not cursor.is_empty() {
    if not used.add(cursor) { fail error.other("its pages go round in a circle") }
    page = read_page<Page>(api, path.add_query_param("cursor", cursor)) catch e {
      fail error.other("page {used.size + 1}: {e}")
    }

    next = add(page)
  }
}

fn read_page<Page: Json + Owned>(api: web.Client, path: Url) -> Page {
  response = api.request(path, web.Request { max_body: max_page_bytes, decompress: true })

  // A 206, for one, admits that the list isn't whole.
  if response.status != 200 {
    fail error.other("it answered {response.status} and not 200")
  }

  response.parse_json<Page>()
}
