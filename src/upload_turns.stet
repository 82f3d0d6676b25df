// Shares the server's memory and open files among all the teams' uploads.
//
// A client may be slow, so a body arrives in a temporary file. Only a whole one takes a turn in
// memory, and so no team ever waits for another team's network.
import cores
import error
import file_changes { Spool }
import runtime
import server/http { Request, Response, SignedIn }
import server/slots
import ./freeing
import ./state { database }
import ./upload_form { Upload, max_upload_bytes }

pub const upload_time_limit = 10m

// What a team's open uploads may add up to, which limits its temporary files.
const max_open_bytes_per_team = 1 << 30

// A body of up to this size needs no temporary file.
const max_unspooled_bytes = 64 << 10

// Larger uploads have a line of their own, so that a small one isn't stuck behind them.
const max_small_upload_bytes = 4 << 20

// The helper threads refuse work if too much is waiting, so the rest of a burst waits its turn
// here.
const max_parsing = 16

// The files of one batch are all open at once, and a process may only have so many open.
pub const files_per_batch = 32

// The store opens a marker beside each file, and the two folders that they're in.
const handles_per_batch = 2 * files_per_batch + 2

// Waits until the team may have another upload open, and passes `use` the whole of its body.
pub fn with_body<E>(
  edit out: http.Stream,
  request: Request,
  team: Str,
  use: fn(edit Spool) -> Response fails E,
) -> Response {
  size = Size.of(request.header("content-length")?.to_int() else -1) else max_upload_bytes
  key = "open uploads of {team}"
  in_time(slots.run_when_free_by_size(key, size, max_open_bytes_per_team, upload_time_limit, () => {
    file_changes.spool_with(database.upload_folder().path, max_unspooled_bytes, spool => {
      out.each_chunk(request, chunk => spool.add(chunk))
      use(edit spool)
    })
  }))
}

// Parses the body in its turn for memory, which lasts until `use` ends. Teams take turns, and one
// team may have half of the room. An upload takes about three times its size while it's parsed.
pub fn with_parsed<E>(
  request: Request,
  edit body: Spool,
  use: fn(Upload) -> Response fails E,
) -> Response {
  size = body.size
  memory = Size(runtime.read(:memory_limit) else (2 << 30))
  (key, room) = if size <= max_small_upload_bytes {
    ("small uploads in memory", memory / 32)
  } else {
    ("large uploads in memory", memory / 8)
  }

  in_time(slots.run_when_free_by_size(key, size, room, upload_time_limit, room / 2, () => {
    use(parse(request, edit body))
  }))
}

// Runs `store_batch` in the team's turn. All batches together may have a third of the process's
// open files, and one team's may have about half of that. Most of the rest are for uploads' sockets
// and temporary files.
pub fn with_files_for_batch<T>(
  caller: SignedIn<Text>,
  team: Str,
  store_batch: fn() -> T fails error.Error,
) -> T {
  room = max((runtime.read(:handles) else 1024) / 3 / handles_per_batch, 2)
  share = room.ceil_div(2)
  in_time(slots.run_when_free("batches", () => room, upload_time_limit, share, () => {
    freeing.without_waiting(caller, team, store_batch)
  }))
}

fn in_time<T>(take outcome: T?) -> T { outcome else fail error.new(503) }

fn parse(request: Request, edit spool: Spool) -> Frozen<Upload> {
  var body = List<u8>(), at: Size = 0
  body.reserve(spool.size)
  while spool.next(edit at) is some(chunk) { body.extend(chunk) }

  content_type = request.header("content-type")
  in_time(
    slots.run_when_free("parsing", () => max_parsing, upload_time_limit, max_parsing / 2, () => {
      in_time(cores.compute(() => Frozen.of(upload_form.parse(content_type, body))))
    })
  )
}
