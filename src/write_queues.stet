// A write waits here for its turn, before it takes one of the database's few connections. Otherwise
// writes that wait for one lock could hold them all, and nobody could open a report.
//
// Each server has its own queues, so it's still the database's locks that keep the rules.
import error
import tasks { Notify }
import server/auth
import server/http { Order }
import ./versions

// Writes that may wait for the same lock are in the same queue.
data Queue { name: Text, at_once: Size = 1 }

// Returns the version that a path such as /versions/7/publish is about.
fn version_in(path: Str) -> Int? { (try path.strip_prefix("/versions/")).cut('/').0.to_int() }

fn queue_for(pattern: Str, path: Str, body: [u8]) -> Queue {
  if version_in(path) is some(id) {
    Queue { name: "version {id}" }
  } else if pattern == "/versions" and versions.asks_for_copy(body) {
    // Each may also keep one edit waiting, which leaves 6 of the 14 connections for transactions.
    Queue { name: "copies", at_once: 4 }
  } else {
    Queue { name: pattern }
  }
}

// The queues that are in use, by name. Each has a key for each of its requests, in order of
// arrival, and those at the front have their turn. A semaphore or server/slots would let a later
// save go first under load, and the earlier one would then replace it.
pub type OpenQueues { by_name: Map<Text, List<Notify>> }
pub locked port Queues = OpenQueues { join, has_turn, leave }

pub fn OpenQueues.new() -> OpenQueues { OpenQueues { by_name: Map() } }

// A request's place in a queue, which it gives up however it ends.
unique type Place { queue: Queue, key: Notify } cleanup Queues.leave(queue, key)

fn OpenQueues.join(edit self, queue: Queue, key: Notify) {
  @by_name.get_or_insert(queue.name, []).push(key)
}

fn OpenQueues.has_turn(self, queue: Queue, key: Notify) -> Bool {
  @by_name.get(queue.name) is some(keys) and keys.first_items(queue.at_once).has(key)
}

fn OpenQueues.leave(edit self, queue: Queue, key: Notify) uses tasks {
  edit keys = @by_name.get(queue.name) else return
  keys.retain(other => other != key)
  for next in keys.first_items(queue.at_once) { next.wake_all() }
  if keys.is_empty() { _ = @by_name.swap_remove(queue.name) }
}

// Returns none if the request runs out of time first. That's its usual time limit, even if its
// route has a longer one.
fn wait_for_turn(take queue: Queue) -> Place? {
  place = Place { queue, key: Notify.new() }
  Queues.join(place.queue, place.key)
  if place.key.wait_until(() => Queues.has_turn(place.queue, place.key)) { place } else { none }
}

// A version's writes also take turns to sign in, or one whose token was slow to be looked up would
// join the version's queue behind a later one.
pub fn sign_in_by_turn(
  request: http.Request,
  sign_in: fn() -> auth.SignIn<Text>,
) -> auth.SignIn<Text> {
  if request.method is "GET" | "HEAD" { return sign_in() }
  id = version_in(request.path) else return sign_in()
  _place = wait_for_turn(Queue { name: "signing in to version {id}" }) else return :down
  sign_in()
}

// The usual order of a request, with that wait before every route that writes.
pub data InTurn { max_body: Size }

pub InTurn is Order<Text> {
  fn answer(self, edit arrived: http.Arrived<Text>, steps: http.OrderSteps<Text>) -> http.Response {
    arrived.require_path()
    route = arrived.require_route()
    if not route.writes or arrived.caller() is none { return arrived.run(steps, route) }

    // The body comes first, so that a slow client doesn't keep the turn.
    arrived.read_body(steps, @max_body)
    queue = queue_for(arrived.pattern(route), arrived.request().path, arrived.body())
    _place = wait_for_turn(queue) else fail error.unavailable(code: "busy")
    arrived.run(steps, route)
  }
}
