// Makes a version's saves take effect in the order that they arrived, so that an earlier one never
// replaces a later one. Every write goes through a queue, in these steps:
//
// 1. It joins one. A write to a version does that before it signs in, and any other afterward.
// 2. It waits until it's at the front, or gets 503 if its time runs out.
// 3. Its route runs. Only now does it take one of the database's few connections, so writes that
//    wait in one queue can't use them all up.
// 4. It leaves, however it ended, and the next has its turn.
//
// Each server has its own queues, so it's still the database's locks that keep the other rules.
import error
import tasks { Notify, UnitId }
import server/auth
import server/http { Order }
import ./versions

// ## From arrival to reply

// The server calls this first. A write to a version joins as soon as all of it has arrived, so that
// it isn't overtaken while its token is looked up.
pub fn join_and_sign_in(
  request: http.SignInRequest,
  sign_in: fn() -> auth.SignIn<Text>,
) -> auth.SignIn<Text> {
  if version_queue(request.without_body()) is some(queue) {
    if request.with_body() is none { return ask_again_with_the_body() }
    Queues.join(queue, tasks.current_unit())
  }

  sign_in()
}

// The library has no case of its own for this. It takes :down, after `with_body` has returned none,
// to mean that it should read the body and then sign the request in again. No client sees it.
fn ask_again_with_the_body() -> auth.SignIn<Text> { :down }

// The server calls this next. It's the usual order of a request, with a wait before any write.
pub data InTurn { max_body: Size }

pub InTurn is Order<Text> {
  fn answer(self, edit arrived: http.Arrived<Text>, steps: http.OrderSteps<Text>) -> http.Response {
    // This comes first, since a write to a version has joined already, even one that's refused
    // here.
    place = Place { request: tasks.current_unit() }
    arrived.require_path()
    route = arrived.require_route()
    if not route.writes or arrived.caller() is none { return arrived.run(steps, route) }

    // The body comes first, so that a slow client doesn't keep the turn.
    arrived.read_body(steps, @max_body)
    queue = version_queue(arrived.request())
      else place.join(route_queue(arrived.pattern(route), arrived.body()))
    place.wait_for_turn(queue)
    arrived.run(steps, route)
  }
}

// Any place that a request has in a queue. It leaves when this is dropped.
unique type Place { request: UnitId } cleanup Queues.leave(request)

fn Place.join(self, take queue: Queue) -> Queue {
  Queues.join(queue, @request)
  queue
}

// Fails if the request runs out of time first. That's its usual time limit, even if its route has a
// longer one.
fn Place.wait_for_turn(self, queue: Queue) {
  while Queues.waits_behind(queue, @request) is some(ahead) {
    // The one ahead may end without leaving, so its end is a reason to look again too.
    tasks.cancel_on_end(ahead, () => if not ahead.has_ended() { _ = turn_of(@request).wait() })
    if tasks.is_canceled() { fail error.unavailable(code: "busy") }
  }
}

// What wakes a request when it reaches the front. Deriving it from the key of the request's end
// gives each request its own, with nothing to store. Any number would do, since no other key is
// derived.
fn turn_of(request: UnitId) -> Notify { request.end_notify().derive(1) }

// ## Which queue a write joins

// Writes that may wait for the same lock are in the same queue.
data Queue { name: Text, at_once: Size = 1 } where at_once >= 1

// Returns the queue of the version that a request such as `POST /versions/7/publish` writes to.
fn version_queue(request: http.Request) -> Queue? {
  if request.method is "GET" | "HEAD" { return none }
  (id, _) = (try request.path.strip_prefix("/versions/")).cut('/')
  Queue { name: "version {try id.to_int()}" }
}

// A server has 16 connections unless SQL_POOL says otherwise, and the library keeps 2 for
// statements outside a transaction. A copy takes one of the other 14, and so does the edit at the
// front of its source's queue, which waits for it. So four copies take up to 8, and leave 6 for
// everyone else.
const copies_at_once = 4

// For a write that isn't to one version.
fn route_queue(pattern: Str, body: [u8]) -> Queue {
  if pattern == "/versions" and versions.asks_for_copy(body) {
    Queue { name: "copies", at_once: copies_at_once }
  } else {
    Queue { name: pattern }
  }
}

// ## The queues

// The requests in each queue, in order of arrival. Those at the front have their turn. A semaphore
// or server/slots would let a later save go first under load, and the earlier one would replace it.
pub type OpenQueues { requests: Map<Queue, List<UnitId>> }
pub locked port Queues = OpenQueues { join, waits_behind, leave }

pub fn OpenQueues.new() -> OpenQueues { OpenQueues { requests: Map() } }

// The server signs a request in again if it has waited or run for long, and it then keeps its
// place.
fn OpenQueues.join(edit self, queue: Queue, request: UnitId) {
  _ = @requests.get_or_insert(queue, []).push_unique(request)
}

// Returns the request that's just ahead of this one, or none if it has its turn. The server may end
// a request that has signed in without answering it. That one never leaves, so it's passed over.
fn OpenQueues.waits_behind(self, queue: Queue, request: UnitId) -> UnitId? uses tasks {
  waiting = try @requests.get(queue)
  ahead = waiting[..try waiting.find(request)].filter(other => not other.has_ended())
  if ahead.size < queue.at_once { none } else { ahead[ahead.size - 1] }
}

// This is the only way out of a queue. It also clears away any that ended without leaving.
fn OpenQueues.leave(edit self, request: UnitId) uses tasks {
  for queue, edit waiting in @requests {
    if not waiting.has(request) { continue }
    waiting.retain(other => other != request and not other.has_ended())
    for next in waiting.first_items(queue.at_once) { turn_of(next).wake_all() }
  }

  @requests.retain((_, waiting) => not waiting.is_empty())
}
