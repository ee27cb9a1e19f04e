// Puts the occurrences of a loose search into trees, and words them as src/report.stet does.
import ./archive { Archive }
import ./excerpts { Highlight, Stretch, add_excerpt }
import ./occurrences { Occurrence, Occurrences }
import ./stored_text { TextReader }
import ./trees { Trees }
import ./unreadable { Unreadable }
import ./words { LoosePhrase }

const cached_pages = 512

// Each occurrence's parent comes before it, so one pass in the order of the text reaches them all.
pub fn trees_of(
  archive: Archive,
  phrase: LoosePhrase,
  found: Occurrences,
  parents: [Size?],
) -> Trees {
  var repeat_counts = List.filled(parents.size, Size(0))
  for parent in parents {
    if parent is some(index) { repeat_counts[index] += 1 }
  }

  var text = archive.text_reader(cached_pages), copies = archive.copy_reader(), trees = Trees.new()
  var next_nodes = List<Size>()  // For each occurrence, the node that its next repeat will take.
  var highlight = Highlight.new()
  for index, occurrence in found.list {
    (place, record) = (occurrence.place, copies.record(occurrence.place.message))
    if parents[index] is some(parent) {
      next_nodes.push(trees.add_repeats(repeat_counts[index]))
      trees.set_repeat(edit copies, next_nodes[parent], next_nodes[index], record, place)
      next_nodes[parent] += 1
      continue
    }

    root = trees.add_root()
    next_nodes.push(trees.add_repeats(repeat_counts[index]))
    trees.set_original(edit copies, root, next_nodes[index], record, place, (edit out) => {
      (words, size) = words_of(edit text, phrase, found, occurrence)
      if not (0 < size <= record.size - place.offset) { fail Unreadable.damaged }
      highlight.set(words)
      stretch = Stretch { at: occurrence.at, size, offset: place.offset, message_size: record.size }
      add_excerpt(edit out, edit text, highlight, stretch)
    })
  }

  trees
}

// Returns the mail's own words with a space for each gap, and how many bytes they span there.
fn words_of(
  edit text: TextReader,
  phrase: LoosePhrase,
  found: Occurrences,
  occurrence: Occurrence,
) -> (List<u8>, Int) {
  var words = copy phrase.text, size = 0
  for i, word in phrase.words {
    start = found.word_start(occurrence, i)
    text.read(start, edit words[word.start..word.start + word.size])
    size = start + word.size - occurrence.at
  }

  (words, size)
}
