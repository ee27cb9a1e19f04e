// Joins the builder's claims to the reader's. The program doesn't call this.
part proofs/round_trip

import io
import ./archive { Archive }
import ./builder { Parts }
import ./mail { Mail }
import ./page_format { as_stored, lay_out, page_in, references_in }
import ./pages { Pages, page_of }
import ./stored_text { Segment, StoredText, are_numbered, are_placed }
import ./text_page { is_sound }

// Opens an archive and reads part of its text, as `show` does.
pub fn read_back(take handle: io.File, start: Size, end: Size, max_cached: Size) -> List<u8> {
  // If the file is one that a build wrote, then a read that succeeds gives the mail's own bytes.
  claim never uses files except [files.read]
  claim every file: List<u8> {
    every mail: Mail {
      if succeeds
          and start < end
          and io.holds(old handle.name, file)
          and is_built_from(file, mail) {
        end <= mail.text.size and result == mail.text[start..end]
      }
    }
  }

  archive = Archive.open(Pages.open(handle))
  prove every file: List<u8> {
    every mail: Mail {
      every parts: Parts {
        if archive.pages.come_from(file)
            and parts.file == file
            and parts.store(mail)
            and parts.are_sound(mail, 255) {
          archive.contents.text.is_of(file, mail)
        }
      }
    }
  } by {
    can_be_read(parts, mail, archive.contents.text)
  }

  var reader = archive.text_reader(max_cached)
  bytes = reader.bytes(start, end)

  // This saves the prover a long search.
  prove every mail: Mail {
    if start < end
        and bytes.size == end - start
        and stored_text.has_text(bytes, start, mail, start, end) {
      end <= mail.text.size and bytes == mail.text[start..end]
    }
  }

  bytes
}

// Opens an archive and puts more mail after its own, as `add` does.
pub fn read_to_add(take handle: io.File, take more: Mail) -> Mail {
  // If the file is one that a build or an add wrote, then no byte is lost, changed or moved.
  claim never uses files except [files.read]
  claim every file: List<u8> {
    every mail: Mail {
      if succeeds and io.holds(old handle.name, file) and is_built_from(file, mail) {
        result.text == mail.text + (old more).text
      }
    }
  }

  archive = Archive.open(Pages.open(handle))
  prove every file: List<u8> {
    every mail: Mail {
      every parts: Parts {
        if archive.pages.come_from(file)
            and parts.file == file
            and parts.store(mail)
            and parts.are_sound(mail, 255) {
          archive.contents.text.is_of(file, mail) and archive.contents.text.size == mail.text.size
        }
      }
    }
  } by {
    can_be_read(parts, mail, archive.contents.text)
  }

  archive.mail_with(more)
}

// This is what `builder.build` claims of its file, at any depth.
spec fn is_built_from(file: [u8], mail: Mail) -> Bool {
  any parts: Parts {
    parts.file == file and parts.store(mail) and parts.are_sound(mail, 255)
  }
}
