// A write waits here for its turn, before it takes one of the database's few connections. Otherwise
// writes that wait for one lock could hold them all, and nobody could open a report.
//
// Each server has its own queues, so it's still the database's locks that keep the rules.
import error
import tasks { Notify, UnitId }
import server/auth
import server/http { Order }
import ./versions

// Writes that may wait for the same lock are in the same queue.
data Queue { name: Text, at_once: Size = 1 } where at_once >= 1

// Returns the queue of the version that a request such as `POST /versions/7/publish` writes to.
fn version_queue(request: http.Request) -> Queue? {
  if request.method is "GET" | "HEAD" { return none }
  (id, _) = (try request.path.strip_prefix("/versions/")).cut('/')
  Queue { name: "version {try id.to_int()}" }
}

// For a write that isn't to one version.
fn other_queue(pattern: Str, body: [u8]) -> Queue {
  if pattern == "/versions" and versions.asks_for_copy(body) {
    // Each may also keep one edit waiting, which leaves 6 of the 14 connections for transactions.
    Queue { name: "copies", at_once: 4 }
  } else {
    Queue { name: pattern }
  }
}

// The requests in each queue, in order of arrival. Those at the front have their turn. A semaphore
// or server/slots would let a later save go first under load, and the earlier one would replace it.
pub type OpenQueues { requests: Map<Queue, List<UnitId>> }
pub locked port Queues = OpenQueues { join, waits_behind, leave }

pub fn OpenQueues.new() -> OpenQueues { OpenQueues { requests: Map() } }

// A request that has joined already keeps its place.
fn OpenQueues.join(edit self, queue: Queue, request: UnitId) {
  _ = @requests.get_or_insert(queue, []).push_unique(request)
}

// Returns the request that's just ahead of this one, or none if it has its turn. The server may end
// a request that has signed in without answering it, so those are dropped here.
fn OpenQueues.waits_behind(edit self, queue: Queue, request: UnitId) -> UnitId? uses tasks {
  edit waiting = @requests.get(queue) else return none
  waiting.retain(other => not other.has_ended())
  at = try waiting.find(request)
  if at < queue.at_once { none } else { waiting[at - 1] }
}

fn OpenQueues.leave(edit self, request: UnitId) uses tasks {
  for queue, edit waiting in @requests {
    if not waiting.has(request) { continue }
    waiting.retain(other => other != request and not other.has_ended())
    for next in waiting.first_items(queue.at_once) { turn_of(next).wake_all() }
  }

  @requests.retain((_, waiting) => not waiting.is_empty())
}

fn turn_of(request: UnitId) -> Notify { request.end_notify().derive(1) }

// Returns false if the request runs out of time first. That's its usual time limit, even if its
// route has a longer one.
fn wait_for_turn(queue: Queue, request: UnitId) -> Bool {
  Queues.join(queue, request)
  while Queues.waits_behind(queue, request) is some(ahead) {
    tasks.cancel_on_end(ahead, () => if not ahead.has_ended() { _ = turn_of(request).wait() })
    if tasks.is_canceled() { return false }
  }

  true
}

// A write to a version joins its queue as soon as all of it has arrived, so that it isn't overtaken
// while its token is looked up. After :down, the server reads the body and calls this again.
pub fn join_and_sign_in(
  request: http.SignInRequest,
  sign_in: fn() -> auth.SignIn<Text>,
) -> auth.SignIn<Text> {
  if version_queue(request.without_body()) is some(queue) {
    if request.with_body() is none { return :down }
    Queues.join(queue, tasks.current_unit())
  }

  sign_in()
}

// Any place that a request has in a queue, which it gives up however it ends.
unique type Place { request: UnitId } cleanup Queues.leave(request)

// The usual order of a request, with that wait before every route that writes.
pub data InTurn { max_body: Size }

pub InTurn is Order<Text> {
  fn answer(self, edit arrived: http.Arrived<Text>, steps: http.OrderSteps<Text>) -> http.Response {
    place = Place { request: tasks.current_unit() }
    arrived.require_path()
    route = arrived.require_route()
    if not route.writes or arrived.caller() is none { return arrived.run(steps, route) }

    // The body comes first, so that a slow client doesn't keep the turn.
    arrived.read_body(steps, @max_body)
    queue =
      version_queue(arrived.request()) else other_queue(arrived.pattern(route), arrived.body())
    if not wait_for_turn(queue, place.request) { fail error.unavailable(code: "busy") }
    arrived.run(steps, route)
  }
}
