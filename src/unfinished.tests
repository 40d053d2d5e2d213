import server/scenarios { Reply, TestClient, wait }
import ./samples { boat, png }
import ./scenes {
  add_puzzle, member, publisher, small_quota, small_unfinished_limit, upload_bytes, with_server,
  with_small_quota,
}

with scenarios

// Sends an upload's headers and the start of its body, and leaves the connection open.
fn begin(connection: Str, client: TestClient, puzzle: Str, framing: Str, body: [u8]) -> Reply {
  headers = client.headers.map(((name, value)) => "{name}: {value}\r\n").join("")
  head = "PUT /puzzles/{puzzle}/images/{connection} HTTP/1.1\r\nhost: 127.0.0.1\r\n{headers}"
  scenarios.write_bytes(connection, concat(["{head}{framing}\r\n\r\n", body]), 500ms)
}

// Sends all but the last byte. Returns whether the server waits for it, or else expects a 503.
fn is_left_open(connection: Str, client: TestClient, puzzle: Str, bytes: Size) -> Bool {
  var image = png()
  image.grow_to(bytes - 1, 0)
  reply = begin(connection, client, puzzle, "content-length: {bytes}", image)
  if reply.body.is_empty() { return true }
  expect reply.body.starts_with("HTTP/1.1 503") and reply.contains("retry-after: 5")
  false
}

// Bodies this small wait in memory, so it's test/unfinished.stet that measures the disk.
test "a setter's unfinished uploads stop at their limit, until they're abandoned" {
  size = 20 * small_unfinished_limit / 1_024  // 20 MiB, at the scale of a limit of 1 GiB
  hangs_up = each(true, false)
  with_small_quota(() => {
    (pia, sam, siv) = (publisher(), member("sam", "setter"), member("siv", "setter"))
    (sams, sivs) = (List.filled_by(2, _ => add_puzzle(sam, boat())), add_puzzle(siv, boat()))
    for n in 0..70 {
      expect is_left_open("{n}", sam, sams[n % 2], size) == (n < 51)
    }

    expect upload_bytes(siv, sivs, "photo", size).status() == 204
    expect upload_bytes(siv, sams[0], "photo", size).status() == 404
    expect upload_bytes(sam, sivs, "photo", size).status() == 404
    expect upload_bytes(pia, sams[0], "photo", size).status() == 503

    room = small_unfinished_limit - 51 * size
    expect upload_bytes(sam, sams[0], "photo", room + 1).status() == 503
    expect upload_bytes(sam, sams[0], "photo", room).status() == 204

    if hangs_up {
      for n in 0..51 { scenarios.close("{n}") }
    }

    wait(if hangs_up { 1s } else { 2m })
    for n in 70..121 { expect is_left_open("{n}", sam, sams[0], size) }
  })
}

test "an upload gives its room back, whether it's saved or refused" {
  with_small_quota(() => {
    sam = member("sam", "setter")
    id = add_puzzle(sam, boat())
    for _ in 0..3 {
      expect upload_bytes(sam, id, "photo", small_quota).status() == 204
      expect upload_bytes(sam, id, "sketch", small_quota).status() == 403
      expect upload_bytes(sam, "unknown", "photo", small_quota).status() == 404
      expect sam.call_with_bytes("PUT", "/puzzles/{id}/images/text", "a".repeat(small_quota))
          .status()
        == 415
    }
  })
}

fn expect_chunked_upload(status: Int) {
  (pia, image) = (publisher(), png())
  chunks = concat(["{image.size.hex(2)}\r\n", image, "\r\n0\r\n\r\n"])
  reply = begin("photo", pia, add_puzzle(pia, boat()), "transfer-encoding: chunked", chunks)
  expect reply.body.starts_with("HTTP/1.1 {status}")
}

test "an upload that gives no size needs room for the largest image" {
  if each(true, false) {
    with_server(() => expect_chunked_upload(204))
  } else {
    with_small_quota(() => expect_chunked_upload(503))
  }
}
