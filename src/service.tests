import client
import fake_net
import json { Json }
import ./scripted { exchange, reply }

with fake_net, Http = client.new_pool(quiet: true)

data NumberedPage is Json { number: Int, next: Text? }

// What a page can say about the next one. `query` asks for that page, if there is one.
table Next | field: Str       | query: Str? {
  missing  | ""               | none
  null     | `, "next": null` | none
  empty    | `, "next": ""`   | none
  blank    | `, "next": " "`  | "?cursor=%20"
  zero     | `, "next": "0"`  | "?cursor=0"
  lower    | `, "next": "a"`  | "?cursor=a"
  upper    | `, "next": "A"`  | "?cursor=A"
}

// Returns the numbers of the pages, or none if the list can't be read.
fn read_numbers() -> List<Int>? {
  var numbers = List<Int>()
  read_pages(cursor => {
    response = scripted.api().request(page_url("/list", cursor), page_request())
    page = response.parse_json<NumberedPage>()
    numbers.push(page.number)
    page.next
  }) catch _ {
    return none
  }

  numbers
}

test "a list is read up to its end, once, and only fails if a cursor comes twice" (
  drawn: List<Next>,
) {
  nexts = drawn + [Next.missing]
  var end = 0
  while nexts[end].query is not none and not nexts[..end].has(nexts[end]) { end += 1 }

  replies = List.filled_by(end + 1, at => reply(200, "\{\"number\": {at}{nexts[at].field}\}"))
  asked = exchange(replies, () => read_numbers())
  expect asked.requests[0] == "GET /list"
  expect asked.requests[1..] == nexts[..end].map(next => Text("GET /list{next.query else ""}"))
  expect asked.result
    == if nexts[end].query is none { List.filled_by(end + 1, at => Int(at)) } else { none }
}
