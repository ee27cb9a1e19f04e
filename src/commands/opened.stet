// Opens the archive that a command names, with the reader for its format.
import cli
import io
import /src/archive { Archive }
import /src/format1/archive as old_archive
import /src/format1/pages as old_pages
import /src/pages { Pages }
import /src/unreadable { Unreadable }
import ./refused { Refused }

// Whether these are the first bytes of an archive, in any format.
pub fn is_signature(bytes: [u8]) -> Bool {
  pages.is_signature(bytes) or bytes == old_pages.signature.bytes
}

pub type Opened = current(Archive) | format1(old_archive.Archive)

pub fn Opened.message_count(self) -> Size {
  match self {
    :current(archive) => archive.message_count()
    :format1(archive) => archive.text.message_count()
  }
}

// If the archive turns out to be unreadable, even during `use`, the refusal names it.
pub fn with_archive<T: Owned>(
  name: cli.File,
  use: fn(edit Opened) -> T fails Refused | Unreadable | io.Error,
) -> T {
  {
    file = io.open(name.path())
    var opened: Opened = if old_pages.has_signature(file) {
      :format1(old_archive.Archive.open(old_pages.Pages.open(file)))
    } else {
      :current(Archive.open(Pages.open(file)))
    }

    use(edit opened)
  } catch Unreadable(problem) {
    fail Refused { message: "{name.text()}: {problem.message}" }
  }
}

// Refuses an archive of the first format.
pub fn current(opened: Opened, name: cli.File, job: Str) -> read Archive {
  from opened

  :current(archive) = opened
    else fail Refused { message: "{name.text()} is too old for {job}: build it again" }
  archive
}
