// Fakes of the directory and the app, which answer the real HTTP clients.
import json
import server/scenarios { FakeResponse, PeerRequest, Peers }
import /src/app { Account }
import /src/directory { Members }

with scenarios, Peers = usual_servers()

pub shared data Servers {
  groups: Map<Text, Members>,
  accounts: List<Account>,
  // If this is set, it's the app's response to every change, and no change is made.
  refusal: FakeResponse? = none,
  // If this names a server, its lists always have another page.
  endless_server: Text? = none,
  // The app never answers, and never makes, a change to these users.
  hanging_users: List<Text> = [],
  // The app refuses every change to these users.
  refused_users: List<Text> = [],
  // Each server's `next`, on every page.
  cursors: Map<Text, Text> = Map(),
  // The directory's responses for these groups, in place of `groups`. A cursor is a position here.
  pages: Map<Text, List<FakeResponse>> = Map(),
}

pub Servers is Peers {
  fn respond(edit self, request: PeerRequest) -> FakeResponse {
    expect request.header("authorization") == "Bearer {request.peer}-token"
    if request.route is ["POST" | "PATCH", ..] and @refusal is some(refusal) { return refusal }
    match request.route {
      ["GET", _] if @endless_server == request.peer => {
        next = "{request.query.get("cursor") else ""}x"
        FakeResponse {
          body: "\{\"users\": [], \"groups\": [], \"accounts\": [], \"next\": \"{next}\"\}",
          delay_ms: 500,
        }
      }
      ["GET", "members"] if @pages.get(request.query["group"]) is some(pages) => {
        pages[request.query.get("cursor")?.to_int() else 0]
      }
      ["GET", "members"] => {
        members = @groups.get(request.query["group"]) else return FakeResponse { status: 404 }
        @page(request, json.object().put("users", members.users).put("groups", members.groups))
      }
      ["GET", "accounts"] => @page(request, json.object().put("accounts", @accounts))
      ["POST", "accounts"] => {
        user = request.text_at("user")
        if @hanging_users.has(user) { return no_response() }
        if @refused_users.has(user) { return FakeResponse { status: 403 } }
        if @accounts.any(account => account.user == user) { return FakeResponse { status: 409 } }
        @accounts.push(account_of(user))
        FakeResponse { status: 201 }
      }
      ["PATCH", "accounts", id] => {
        edit account = @accounts.first_where(each => each.id == id) else panic("no such account")
        if @hanging_users.has(account.user) { return no_response() }
        if @refused_users.has(account.user) { return FakeResponse { status: 403 } }
        account.is_enabled = request.body == `{"enabled":true}`
        FakeResponse { status: 204 }
      }
      else => FakeResponse { status: 404 }
    }
  }
}

fn Servers.page(self, request: PeerRequest, take lists: json.Writer) -> FakeResponse {
  cursor = @cursors.get(request.peer) else return FakeResponse { body: lists.finish() }
  FakeResponse { body: lists.put("next", cursor).finish() }
}

// Bob has no account yet, and Cy has left.
pub fn usual_servers() -> Servers {
  Servers {
    groups: Map.of_pairs([
      ("eng", Members { users: ["ann"], groups: ["ops"] }),
      ("ops", Members { users: ["bob"], groups: ["eng"] }),
    ]),
    accounts: [account_of("ann"), account_of("cy")],
  }
}

// `next` is the position of the page after it.
pub fn page_of(users: List<Text>, groups: List<Text> = [], next: Int? = none) -> FakeResponse {
  lists = json.object().put("users", users).put("groups", groups)
  FakeResponse { body: lists.put("next", next.map(at => Text("{at}"))).finish() }
}

pub fn no_response() -> FakeResponse { FakeResponse { status: 0, delay_ms: 60_000 } }

pub fn account_of(user: Str) -> Account { Account { id: "id-{user}", user, is_enabled: true } }

// ## Setting them up, and looking at them

pub fn set_up(eng: List<Text>, accounts: List<Text>, hanging: List<Text> = []) {
  Peers.groups["eng"] = Members { users: eng }
  Peers.accounts = accounts.map(user => account_of(user))
  Peers.hanging_users = hanging
}

pub fn set_by_hand(user: Str, is_enabled: Bool) {
  edit account = Peers.accounts.first_where(each => each.user == user) else panic("no such user")
  account.is_enabled = is_enabled
}

pub fn numbered(prefix: Str, count: Size) -> List<Text> {
  List.filled_by(count, at => Text("{prefix}{at}"))
}

pub fn enabled_users() -> List<Text> {
  Peers.accounts.filter(account => account.is_enabled).map(account => account.user)
}
