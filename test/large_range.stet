// Downloads the end of a disk copy of 1 GiB from the built server. All of it is read for that,
// which takes more CPU time than a request is usually allowed. A scene can't show that.
import web
import ./built_server { sign_in, start, stop }

const file_size = 1 << 30
const block_size = 1 << 20
const path: Url = "/experiments/storm/files/large"

fn main() {
  server = start()
  ann = sign_in("/join", "ann")

  // Each block ends with its own offset.
  upload = web.Request { method: "PUT" }
  _ = ann
    .upload(path, upload, file_size, source: (edit at) => {
      if at == file_size { return none }
      at += block_size
      concat([List.filled(block_size - 10, u8(0)), at.zero_pad(10)])
    })
    .require_success(upload)

  end = ann.request("{path}/content", web.Request { headers: [("range", "bytes=-10")] })
  if end.status != 206 or end.body != "1073741824".bytes { panic("the range came back wrong") }
  stop(server)
}
