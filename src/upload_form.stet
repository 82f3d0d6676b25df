// Reads an upload, which is a multipart form. Its fields are `commit` and `merge_base`, and each of
// its files is a snapshot, named by its part's name.
import codec
import error
import multipart
import sha256
import streams
import ./main_line { CommitId }

pub const max_upload_bytes = 128 << 20
pub const max_snapshots = 10_000

pub type SnapshotName = Text
  where 1 <= it.size <= 512 and it.bytes.all(byte => byte >= ' ' and byte != 0x7f)

// How a snapshot is shown. It's told from the bytes, since a client can claim any type.
pub table Format | media_type: Str {
  png            | "image/png"
  jpeg           | "image/jpeg"
  gif            | "image/gif"
  webp           | "image/webp"
  text           | "text/plain; charset=utf-8"
  binary         | "application/octet-stream"
}

fn format_of(bytes: [u8]) -> Format {
  if bytes.utf8() is not none and not bytes.has(0) { return :text }
  if bytes.be32(0) == 0x8950_4e47 { return :png }
  if bytes.be16(0) == 0xffd8 { return :jpeg }
  if bytes.starts_with("GIF8") { return :gif }
  if bytes.starts_with("RIFF") and bytes.be32(8) == 0x5745_4250 { return :webp }
  :binary
}

pub data Output { name: SnapshotName, bytes: List<u8>, sha256: Text, format: Format }

// `outputs` is sorted by name, and no two have the same one.
pub data Upload { commit: CommitId, merge_base: CommitId, outputs: List<Output> }

pub fn parse(content_type: Str?, body: [u8]) -> Upload {
  var form = multipart.form(content_type, max_files: max_snapshots), at: Size = 0
  form.max_parts = max_snapshots + 2

  var outputs = List<Output>(), names = Set<Text>()
  while form.next_file(() => streams.next_from(body, edit at)) is some(header) {
    name = SnapshotName.of(header.field_name)
      else fail error.bad_request("a snapshot's name has 1 to 512 bytes, and no control characters")
    if names.has(name) { fail error.bad_request("two snapshots have the same name") }
    names.add(name)

    bytes = form.whole_file(body, edit at)
    outputs.push(Output {
      name,
      sha256: codec.hex(sha256.sha256(bytes)),
      format: format_of(bytes),
      bytes,
    })
  }

  outputs.sort_by(output => output.name[..])

  // Ignoring another field would lose a snapshot that was sent without a file name.
  fields = form.finish()
  if fields.all.any(((name, _)) => name != "commit" and name != "merge_base") {
    fail error.bad_request(
      "the only fields are commit and merge_base, so send a snapshot as a file"
    )
  }

  Upload {
    commit: commit_in(fields, "commit"),
    merge_base: commit_in(fields, "merge_base"),
    outputs,
  }
}

fn commit_in(fields: multipart.Fields, name: Str) -> CommitId {
  error.check_field(name, CommitId.of(fields.get(name) else ""), "has to be a commit id")
}
