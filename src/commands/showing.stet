// Prints messages byte for byte.
import cli
import cores
import io
import /src/archive { Archive }
import /src/stored_text { TextReader }
import /src/unreadable { Unreadable }
import ./opened { with_archive }
import ./refused { Refused }
import ./sharing { next_part, print_part, with_own_handle }

// Text is shown in parts of this size. A reference into the same part is only a copy in memory.
const part_size = 1 << 24
const cached_pages = 4096

// The numbers count from 1. If there are none, every message is shown.
pub fn show(name: cli.File, numbers: [Int]) {
  with_archive(name, (edit opened) => {
    message_count = opened.message_count()
    if numbers.first_where(number => not (1 <= number <= message_count)) is some(number) {
      fail Refused { message: "there's no message {number}: the archive has {message_count}" }
    }

    io.with_stdout(print => match edit opened {
      :current(archive) => print_messages(archive, name.path(), numbers, print)
      :format1(archive) => archive.show(numbers, print)
    })
  })
}

fn print_messages(archive: Archive, path: Path, numbers: [Int], print: fn([u8]) fails io.Error) {
  var text = archive.text_reader(cached_pages), records = archive.copy_reader()
  if numbers.is_empty() {
    return print_text(archive, path, edit text, 0, archive.contents.text.size, print)
  }

  for number in numbers {
    record = records.record(number - 1)
    print_text(archive, path, edit text, record.start, record.size, print)
  }
}

fn print_text(
  archive: Archive,
  path: Path,
  edit text: TextReader,
  start: Size,
  size: Size,
  print: fn([u8]) fails io.Error,
) {
  end = start + size
  if end > archive.contents.text.size { fail Unreadable.damaged }
  if size <= part_size { return print(text.bytes(start, end)) }
  (_, _) = cores.fold_stream(
    start,
    (edit at) => next_part(edit at, end, part_size),
    :in_order,
    0,
    part => with_own_handle(archive, path, own => {
      var reader = own.text_reader(cached_pages)
      reader.bytes(part.start, part.end)
    }),
    (_, take bytes) => print_part(bytes),
  )
}
