// Damages a copy of 100 MB while its download is paused, on a real socket and a real file.
import io
import tasks
import web
import ./built_server { sign_in, start, stop, upload }

const file_size = 100_000_000
const path: Url = "/experiments/storm/files/day1"

fn main() {
  server = start()
  ann = sign_in("/join", "ann")
  upload(ann, path, "a".repeat(file_size))

  var download = ann.open("{path}/content", web.Request { max_body: file_size })
  var piece = List<u8>(), got = 0
  while got < 1000 and download.next(edit piece) { got += piece.size }
  _ = tasks.sleep(1s)

  [name] = io.list_names("disk") else panic("there's one copy")
  io.open_to_write("disk/{name}").write_at(90_000_000, "X")

  // The reply may break off.
  while (download.next(edit piece) catch _ { false }) {
    if piece.has('X') { panic("the damaged byte was sent") }
    got += piece.size
  }

  if got < 1000 { panic("the download didn't begin") }
  stop(server)
}
