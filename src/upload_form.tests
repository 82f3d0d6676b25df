fn parse_parts(parts: [multipart.Part]) -> Upload {
  form = multipart.encode(parts)
  parse(form.content_type, form.body)
}

fn parse_with(extra: [multipart.Part]) -> Upload {
  var parts: List<multipart.Part> = [:field("commit", "b1"), :field("merge_base", "m1")]
  parts.extend(extra)
  parse_parts(parts)
}

fn file(name: Str, bytes: [u8]) -> multipart.Part { :file(name, "file", "", bytes) }

test "an upload has its commits, and its snapshots in order" {
  upload = parse_with([file("ui/é \"z\".txt", "z"), file("commit", "")])
  expect upload.commit == "b1" and upload.merge_base == "m1"
  expect upload.outputs.map(output => output.name) == ["commit", "ui/é \"z\".txt"]
  expect parse_with([]).outputs.is_empty()
}

test "a snapshot's bytes are kept exactly" (bytes: List<u8>) {
  expect parse_with([file("a", bytes)]).outputs[0].bytes == bytes
}

test "nothing in an upload is silently dropped" {
  expect parse_with([file("a", "1"), file("a", "2")]) fails error.Error { status: 400, .. }
  expect parse_with([:field("a", "1")]) fails error.Error { status: 400, .. }
  expect parse_with([:field("commit", "b2")]) fails error.Error { status: 400, .. }
  expect parse_with([file(each("a\tb", "a".repeat(513)), "1")]) fails error.Error {
    status: 400,
    ..,
  }
}

test "both commits are needed" {
  expect parse_parts([:field(each("commit", "merge_base"), "m1")]) fails error.Error {
    status: 400,
    ..,
  }
}

test "a form that's cut short is refused" {
  form = multipart.encode([:field("commit", "b1"), :field("merge_base", "m1"), file("a", "1")])
  expect parse(form.content_type, form.body[..each(0..form.body.size - 2)]) fails error.Error {
    status: 400,
    ..,
  }
}

test "an upload has a limited number of snapshots" {
  names = List.filled_by(max_snapshots + 1, number => "{number}")
  files = names.map(name => file(name, ""))
  expect parse_with(files[1..]).outputs.size == max_snapshots
  expect parse_with(files) fails error.Error { status: 413, .. }
}

expect format_of("GIF89a is a format") == :text
expect format_of([0x89, 'P', 'N', 'G', 13, 10]) == :png
expect format_of([0xff, 0xd8, 0xff]) == :jpeg
expect format_of(concat(["GIF89a", [1, 0]])) == :gif
expect format_of(concat(["RIFF", [9, 0, 0, 0], "WEBP"])) == :webp
expect format_of([1, 0]) == :binary
