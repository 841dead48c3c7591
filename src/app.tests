import client
import fake_net
import test_peers { Step }
import ./scripted { exchange, reply }

with fake_net, Http = client.new_pool(quiet: true)

fn scripted_app() -> HttpApp { HttpApp { api: scripted.api() } }

fn bob() -> Account { Account { id: "b 7", user: "bob", is_enabled: true } }

fn lost_reply() -> List<Step> { [Step { action: :close }] }

test "accounts are listed across pages, each once" {
  ann = `{"id": "1", "user": "ann", "enabled": false}`
  replies = [
    reply(200, "\{\"accounts\": [{ann}], \"next\": \"2\"\}"),
    reply(200, "\{\"accounts\": [{ann}, {json.encode(bob())}]\}"),
  ]
  asked = exchange(replies, () => with App = scripted_app() { App.accounts() })
  expect asked.requests == ["GET /accounts", "GET /accounts?cursor=2"]
  expect asked.result is :listed(accounts)
    and accounts == [Account { id: "1", user: "ann", is_enabled: false }, bob()]
}

test "two accounts of one user are both listed" {
  both = [bob(), Account { ..bob(), id: "8" }]
  answer = reply(200, "\{\"accounts\": {json.encode(both)}\}")
  asked = exchange([answer], () => with App = scripted_app() { App.accounts() })
  expect asked.result is :listed(accounts) and accounts == both
}

test "a list that is missing or incomplete isn't taken as empty" {
  answer = each(
    reply(404),
    reply(206, `{"accounts": []}`),
    reply(200, "\{\}"),
    reply(200, `{"accounts": [{"id": "1", "user": "a"}]}`),
  )
  expect exchange([answer], () => with App = scripted_app() { App.accounts() }).result is :failed(_)
}

test "an account is created" {
  asked = exchange([reply(201)], () => with App = scripted_app() { App.create(`o"neil`) })
  expect asked.result is :created and asked.requests == [`POST /accounts {"user":"o\"neil"}`]
}

test "only a 409 means that the account exists" {
  answer = reply(each(302, 400, 403, 404, 422, 500))
  expect exchange([answer], () => with App = scripted_app() { App.create("ann") }).result
    is :failed(_)
}

test "an id can't turn a disabling into a change to something else" {
  account = Account { ..bob(), id: each("", ".", "..", "7/../8") }
  expect exchange([], () => with App = scripted_app() { App.disable(account) }).result is :failed(_)
}

test "a creation whose reply was lost is sent again, and finds the account there" {
  asked =
    exchange([lost_reply(), reply(409)], () => with App = scripted_app() { App.create("ann") })
  expect asked.result is :exists
}

test "an account is disabled, even if the first reply is lost" {
  asked =
    exchange([lost_reply(), reply(204)], () => with App = scripted_app() { App.disable(bob()) })
  expect asked.result is :disabled
  expect asked.requests == List.filled(2, Text(`PATCH /accounts/b%207 {"enabled":false}`))
}

test "an account is enabled, even if the first reply is lost" {
  asked =
    exchange([lost_reply(), reply(204)], () => with App = scripted_app() { App.enable(bob()) })
  expect asked.result is :enabled
  expect asked.requests == List.filled(2, Text(`PATCH /accounts/b%207 {"enabled":true}`))
}

test "only a 2xx confirms an enabling" {
  answer = reply(each(302, 403, 404, 409, 500))
  expect exchange([answer], () => with App = scripted_app() { App.enable(bob()) }).result
    is :failed(_)
}

test "a refusal is told from a change that may have been made" {
  (replies, had_no_effect) = each<(List<List<Step>>, Bool)>(
    ([reply(403)], true),
    ([reply(500)], false),
    ([lost_reply(), reply(403)], false),
  )
  asked = exchange(replies, () => with App = scripted_app() { App.disable(bob()) })
  expect asked.result is :failed(e) and e.had_no_effect() == had_no_effect
}
