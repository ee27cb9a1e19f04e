// Reads an archive of the first format, which earlier versions wrote.
//
// It's the signature, the stored text, the index of seams and the table of copies, in
// checksummed pages.
//
// Each occurrence of a phrase either lies inside one reference or doesn't. If it doesn't, it's an
// original, and the seams find it. If it does, it's a repeat of exactly one earlier occurrence, and
// the table of copies leads to it from there. So the trees have each occurrence once.
import io
import ./copies { Copies }
import /src/mail { Mail }
import ./pages { Pages, signature }
import /src/unreadable { Unreadable }
import /src/pieces { Depth }
import ./seams { Seams }
import ./stored_text { Message, StoredText }

const output_chunk_size = 1 << 20

// Reading needs `edit`, because it loads pages.
pub type Archive { pages: Pages, pub readonly text: StoredText, seams: Seams, copies: Copies }

pub type Phrase = List<u8> where it.size > 0

// A node of a tree. Its parent is the nearest node before it that's less deep, and `is_last` says
// that the parent has no later repeats.
pub data Occurrence { at: Size, depth: Depth, is_last: Bool }

pub fn Archive.open(take pages: Pages) -> Archive {
  var at: Size = signature.size
  text = StoredText.open(edit pages, edit at)
  seams = Seams.open(edit pages, edit at)
  copies = Copies.open(edit pages, edit at)
  if at != pages.size { fail Unreadable.damaged }
  Archive { pages, text, seams, copies }
}

pub fn Archive.message(edit self, index: Size) -> Message { @text.message(edit @pages, index) }

pub fn Archive.message_at(edit self, at: Size) -> Message { @text.message_at(edit @pages, at) }

pub fn Archive.read(edit self, start: Size, end: Size) -> List<u8> {
  var out = List<u8>()
  @text.read(edit @pages, start, end, edit out)
  out
}

// Passes these messages, which count from 1, or else all of them, to `print`.
pub fn Archive.show<E>(edit self, numbers: [Int], print: fn([u8]) fails E) {
  wanted = if numbers.is_empty() {
    List.filled_by(@text.message_count(), i => i + 1)
  } else {
    copy numbers
  }

  for number in wanted {
    message = @message(number - 1)
    for start in message.start..message.end by output_chunk_size {
      print(@read(start, min(start + output_chunk_size, message.end)))
    }
  }
}

// Returns, in order, where each original starts.
pub fn Archive.originals(edit self, phrase: Phrase) -> List<Size> {
  var found = @seams.find(edit @pages, @text, phrase), message_end = 0
  found.retain(at => {
    if at >= message_end { message_end = @message_at(at).end }
    at + phrase.size <= message_end
  })

  found
}

// Returns an original and all its repeats. Each is followed by its own, in the order of the text.
pub fn Archive.tree(edit self, phrase: Phrase, original: Size) -> List<Occurrence> {
  var tree = List<Occurrence>()
  @grow(Occurrence { at: original, depth: 0, is_last: true }, phrase.size, edit tree)
  tree
}

fn Archive.grow(edit self, node: Occurrence, size: Size, edit tree: List<Occurrence>)
    fails Unreadable | io.Error {
  tree.push(node)
  repeats = @copies.find(edit @pages, @text, node.at, node.at + size)
  for i, at in repeats {
    if node.depth >= @text.max_depth { fail Unreadable.damaged }
    @grow(Occurrence { at, depth: node.depth + 1, is_last: i == repeats.size - 1 }, size, edit tree)
  }
}
