// An archive is the signature and then the stored text, in checksummed pages.
import ./mail { Mail }
import ./pages { Pages, Unreadable, seal, signature }
import ./parser
import ./pieces { Depth }
import ./stored_text { Message, StoredText }

// Reading needs `edit`, because it loads pages.
pub type Archive { pages: Pages, pub readonly text: StoredText }

// An archive's file, and what went into it.
pub data Built { file: List<u8>, fresh_size: Size, reference_count: Size }

pub fn build(mail: Mail, max_depth: Depth) -> Built {
  // Nothing is stored until its references have passed the proved check.
  claim before stored_text.write(_, _, _, _) { pieces.are_sound returned true }

  references = parser.find_references(mail, max_depth)
  if not pieces.are_sound(mail.text, references, max_depth) {
    panic("the parser proposed a reference that's wrong or too deep")
  }

  var file = copy signature.bytes
  stored_text.write(edit file, mail, references, max_depth)
  seal(edit file)
  Built {
    file,
    fresh_size: mail.text.size - references.sum(reference => Int(reference.size)),
    reference_count: references.size,
  }
}

pub fn Archive.open(take pages: Pages) -> Archive {
  var at: Size = signature.size
  text = StoredText.open(edit pages, edit at)
  if at != pages.size() { fail Unreadable.damaged }
  Archive { pages, text }
}

pub fn Archive.message(edit self, index: Size) -> Message { @text.message(edit @pages, index) }

pub fn Archive.read(edit self, start: Size, end: Size) -> List<u8> {
  var out = List<u8>()
  @text.read(edit @pages, start, end, edit out)
  out
}
