// A server on the simulated network that answers from a script.
import test_peers { Step, with_peers }
import web
import ./service

// `requests` has the first line of each request without its version, and then any body.
pub data Exchange<R> { result: R, requests: List<Text> }

pub fn api() -> web.Client {
  service.with_retries(web.Client { site: web.site("http://peer:80") })
}

pub fn reply(status: Int, body: Str = "") -> List<Step> {
  test_peers.response_steps(10, status, body)
}

// Runs `call` against a server that gives these replies in turn, and checks that all were used.
pub fn exchange<R: Copy + Owned>(replies: [List<Step>], call: concurrent fn() -> R) -> Exchange<R> {
  var requests = List<Text>()
  outcome = with_peers(10m, [test_peers.Server { port: 80 }], [], (_, received) => {
    request = test_peers.read_http_message(edit received) else return []
    body = request.cut_text("\r\n\r\n").1 else ""
    requests.push("{request.cut_text(" HTTP/").0} {body}".trim())
    replies[requests.size - 1]
  }, call)

  expect requests.size == replies.size and outcome.unfinished_steps.is_empty()
  Exchange { result: outcome.result else panic("the call didn't finish"), requests }
}
