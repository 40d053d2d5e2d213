// Begins 70 of the largest uploads on the built server, finishes none, and measures its disk.
import exec
import io
import json
import net
import settings
import tasks
import ./built { largest_image, new_token, png, Saved, sign_in, start, upload }
import /src/draft { Draft }

// Sends all but the last byte. The server closes the connection if it refuses the upload.
fn begin_upload(token: Str, puzzle: Str) -> net.Conn {
  port = settings.port("PORT") else panic("PORT isn't set")
  connection = net.connect("127.0.0.1", port)
  head = "PUT /puzzles/{puzzle}/images/photo HTTP/1.1\r\nhost: 127.0.0.1\r\n"
    + "authorization: Bearer {token}\r\ncontent-length: {largest_image}\r\n\r\n"
  _ = Net.write(connection, concat([head, png(largest_image - 1)]))
  connection
}

fn bytes_on_disk() -> Int {
  io.walk("data/blobs", _ => true).sum(entry => entry.stat.size)
}

fn main() {
  server = start()
  (api, token) = (sign_in(), new_token())
  draft = json.encode(Draft { title: "Kryss", rows: 1, columns: 2 })
  puzzle = api.post_json<Saved>("/puzzles", draft).id

  var connections = List<net.Conn>()
  for _ in 0..70 { connections.push(begin_upload(token, puzzle)) }
  _ = tasks.sleep(1s)
  used = bytes_on_disk()
  if not (45 * largest_image < used <= (1 << 30)) { panic("the uploads take {used} bytes") }

  connections.clear()
  _ = tasks.sleep(5s)  // as long as a refusal says to wait
  upload(api, puzzle, largest_image)
  if exec.stop(server, :term, 10s) is not :exited(0) { panic("the server didn't stop cleanly") }
  if bytes_on_disk() > largest_image + (1 << 20) {
    panic("abandoned uploads are still on the disk")
  }
}
