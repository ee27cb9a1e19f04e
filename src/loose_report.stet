// Puts the occurrences of a loose search into trees, and words them as src/report.stet does.
import ./archive { Archive }
import ./buffer { Buffer }
import ./copies { Record }
import ./labels { add_printable }
import ./occurrences { Occurrence, Occurrences }
import ./originals { Original }
import ./report { add_after, add_before }
import ./stored_text { TextReader }
import ./trees { Trees }
import ./unreadable { Unreadable }
import ./words { LoosePhrase }

const cached_pages = 512

// Each occurrence's parent comes before it, so one pass in the order of the text reaches them all.
pub fn trees_of(
  archive: Archive,
  phrase: LoosePhrase,
  found: Occurrences,
  parents: [Size?],
) -> Trees {
  var repeat_counts = List.filled(parents.size, Size(0))
  for parent in parents {
    if parent is some(index) { repeat_counts[index] += 1 }
  }

  var text = archive.text_reader(cached_pages), copies = archive.copy_reader(), trees = Trees.new()
  var next_nodes = List<Size>()  // For each occurrence, the node that its next repeat will take.
  for index, occurrence in found.list {
    (place, record) = (occurrence.place, copies.record(occurrence.place.message))
    if parents[index] is some(parent) {
      next_nodes.push(trees.add_repeats(repeat_counts[index]))
      trees.set_repeat(edit copies, next_nodes[parent], next_nodes[index], record, place)
      next_nodes[parent] += 1
      continue
    }

    root = trees.add_root()
    next_nodes.push(trees.add_repeats(repeat_counts[index]))
    trees.set_original(edit copies, root, next_nodes[index], record, place, (edit out) => {
      out.add(if repeat_counts[index] > 0 { "\n│  " } else { "\n   " })
      add_excerpt(edit out, edit text, phrase, found, occurrence, record)
      out.add("\n")
    })
  }

  trees
}

// Appends the mail's own words in brackets, with what's near them on their first and last lines.
fn add_excerpt(
  edit out: Buffer,
  edit text: TextReader,
  phrase: LoosePhrase,
  found: Occurrences,
  occurrence: Occurrence,
  record: Record,
) {
  var words = copy phrase.text, size = 0
  for i, word in phrase.words {
    start = found.word_start(occurrence, i)
    text.read(start, edit words[word.start..word.start + word.size])
    size = start + word.size - occurrence.at
  }

  original = Original { at: occurrence.at, place: occurrence.place }
  if not (0 < size <= record.size - original.place.offset) { fail Unreadable.damaged }
  add_before(edit out, edit text, original)
  out.add("[")
  add_printable(edit out, words)
  out.add("]")
  add_after(edit out, edit text, original, size, record.size - original.place.offset - size)
}
