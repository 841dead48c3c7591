import client
import fake_net
import net { Net, NotConnected }
import test_peers { Step }
import web
import ./scripted { Exchange, reply }

with fake_net, Http = client.new_pool(quiet: true)

const first_page = `{"users": ["ann"], "groups": ["ops"], "next": "p 2"}`
const last_page = `{"users": ["bob"], "groups": [], "next": null, "other": 1}`

type Outcome = found(Members) | missing | failed(error.Error)

fn read_from(api: web.Client, group: Str) -> Outcome {
  with Directory = HttpDirectory { api, lifetime: 10m } {
    members = read_members(group) catch e { return :failed(e) }
    :found(members else return :missing)
  }
}

fn ask(group: Str, replies: [List<Step>]) -> Exchange<Outcome> {
  scripted.exchange(replies, () => read_from(scripted.api(), group))
}

test "pages are joined, and a busy directory is asked again" {
  asked = ask("../R&D", [reply(200, first_page), reply(503), reply(200, last_page)])
  expect asked.result is :found(members)
    and members == Members { users: ["ann", "bob"], groups: ["ops"] }
  expect asked.requests == [
    "GET /members?group=..%2FR%26D",
    "GET /members?group=..%2FR%26D&cursor=p%202",
    "GET /members?group=..%2FR%26D&cursor=p%202",
  ]
}

test "every page's users and subgroups count" {
  middle_page = `{"users": [], "groups": ["web"], "next": "p 3"}`
  asked = ask("eng", [reply(200, first_page), reply(200, middle_page), reply(200, last_page)])
  expect asked.result is :found(members)
    and members == Members { users: ["ann", "bob"], groups: ["ops", "web"] }
}

test "only a 404 or a 410 means that there's no such group" {
  expect ask("eng", [reply(each(404, 410))]).result is :missing
  expect ask("eng", [reply(each(204, 302, 401, 403, 500))]).result is :failed(_)
}

test "a directory that can't be reached doesn't mean that the group is missing" {
  Net.connect.answer_next(:refused(each(NotConnected.all)))
  api = web.Client { site: web.site("http://peer:80") }
  expect read_from(api, "eng") is :failed(_)
}

test "an answer that is plainly partial is a failure" {
  replies = each<List<List<Step>>>(
    [reply(206, last_page)],
    [reply(200, "\{\}")],
    [reply(200, `{"users": ["ann"]}`)],
    [reply(200, `{"users": ["ann"], "groups": [`)],
    [reply(200, first_page), reply(404)],
    [reply(200, first_page), reply(500)],
  )
  expect ask("eng", replies).result is :failed(_)
}

test "an answer that breaks off is a failure" {
  start = test_peers.send(10, "HTTP/1.1 200 OK\r\ncontent-length: 999\r\n\r\n{last_page}")
  cut_off: List<Step> = [start, Step { action: :close }]
  expect ask("eng", [cut_off, cut_off, cut_off]).result is :failed(_)
}

test "a 404 whose body breaks off still goes by its Age" {
  (age, is_refused) = each(("599", false), ("600", true))
  start = test_peers.send(10, "HTTP/1.1 404 Not Found\r\nage: {age}\r\ncontent-length: 9\r\n\r\nno")
  outcome = ask("eng", [[start, Step { action: :close }]]).result
  expect if is_refused { outcome is :failed(_) } else { outcome is :missing }
}

test "pages that lead back to themselves are a failure" {
  expect ask("eng", [reply(200, first_page), reply(200, first_page)]).result is :failed(e)
    and "{e}".contains("circle")
}
