// Requests that are refused for their size or their route.
import server/scenarios { Reply, anonymous }
import ../main { admin_token }
import ./api { southbound, train_json, with_draft }

with main

test "a write that's too large, or has no route, is refused as usual" {
  with_draft(ann => {
    large = train_json(southbound) + " ".repeat(65_536)
    expect ann.put("/versions/1/trains/1", large).status() == 413
    expect anonymous().put("/versions/1/trains/1", large).status() == 401
    expect ann.put("/versions/one/trains/1", train_json(southbound)).status() == 404
    expect ann.post("/versions/1/trains/1", "").status() == 405
    expect ann.post("/versions", "\{").status() == 400
  })
}

// Sends a body in one chunk, so that the headers don't give its size.
fn put_in_a_chunk(path: Str, body: Str) -> Reply {
  head = "PUT {path} HTTP/1.1\r\nhost: localhost\r\nauthorization: Bearer {admin_token}\r\n"
    + "content-type: application/json\r\ntransfer-encoding: chunked\r\n\r\n"
  replies = scenarios.write("chunks", "{head}{body.size.hex(1)}\r\n{body}\r\n0\r\n\r\n", 1s)
  replies[0]
}

test "a save that doesn't state its size is taken, unless it's too large" {
  with_draft(_ => {
    (path, body) = ("/versions/1/trains/1", train_json(southbound))
    expect put_in_a_chunk(path, body).status() == 200
    expect put_in_a_chunk(path, body + " ".repeat(65_536)).status() == 413
  })
}
