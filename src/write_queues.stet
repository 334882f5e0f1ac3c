// A write waits here for its turn, before it takes one of the database's few connections. Otherwise
// writes that wait for one lock could hold them all, and nobody could open a report.
//
// Each server has its own queues, so it's still the database's locks that keep the rules.
import error
import semaphore { Semaphore }
import tasks
import server/http { Order }
import ./versions

// Writes that may wait for the same lock are in the same queue.
data Queue { name: Text, at_once: Size = 1 }

// `values` is what the path has for each name in the route's pattern.
fn queue_for(pattern: Str, values: [(Str, Str)], body: [u8]) -> Queue {
  if pattern.starts_with("/versions/:id") and values[0].1.to_int() is some(id) {
    Queue { name: "version {id}" }
  } else if pattern == "/versions" and versions.asks_for_copy(body) {
    // Each may also keep one edit waiting, which leaves 6 of the 14 connections for transactions.
    Queue { name: "copies", at_once: 4 }
  } else {
    Queue { name: pattern }
  }
}

// The queues that are in use, by name. Unlike server/slots, a semaphore keeps the order of arrival,
// so that an earlier save doesn't replace a later one.
pub type OpenQueues { by_name: Map<Text, Semaphore> }
pub locked port Queues = OpenQueues { handle }

pub fn OpenQueues.new() -> OpenQueues { OpenQueues { by_name: Map() } }

fn OpenQueues.handle(edit self, queue: Queue, request: semaphore.Request) -> semaphore.Response
    uses tasks {
  edit permits = @by_name.get_or_insert_by(queue.name, () => Semaphore.new(queue.at_once))
  response = permits.handle(request)
  if permits.is_idle() { _ = @by_name.swap_remove(queue.name) }
  response
}

// The usual order of a request, with that wait before every route that writes.
pub data InTurn { max_body: Size }

pub InTurn is Order<Text> {
  fn answer(self, edit arrived: http.Arrived<Text>, steps: http.OrderSteps<Text>) -> http.Response {
    arrived.require_path()
    route = arrived.require_route()
    if not route.writes or arrived.caller() is none { return arrived.run(steps, route) }

    // The body comes first, so that a slow client doesn't keep the turn.
    arrived.read_body(steps, @max_body)
    queue = queue_for(arrived.pattern(route), arrived.values(route), arrived.body())

    // The wait ends with the request's usual time limit, even if its route has a longer one.
    semaphore.with_permit_from(
      request => Queues.handle(queue, request),
      () => arrived.run(steps, route),
    ) catch tasks.CancelReason(_) {
      fail error.unavailable(code: "busy")
    }
  }
}
