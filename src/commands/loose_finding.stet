// Finds the occurrences of a loose phrase, and then their parents, on all the cores.
import cores
import /src/archive { Archive }
import /src/keyword { Keyword, TooCommon }
import /src/occurrences { Occurrences }
import /src/originals { Plan }
import /src/words { LoosePhrase }
import ./sharing { next_part, with_own_handle }

// The text is searched in parts of this size.
const text_part_size = 1 << 24
const text_cached_pages = 4096

const parents_per_part = 1 << 12

pub fn occurrences_of(archive: Archive, path: Path, phrase: LoosePhrase) -> Occurrences {
  (key, end) = (Keyword.of(phrase), archive.contents.text.size)
  places = some(places_of(archive, path, key)) catch TooCommon(_) { none }
  (found, _) = cores.fold_stream(
    Size(0),
    (edit at) => next_part(edit at, end, text_part_size),
    :in_order,
    Occurrences.new(),
    part => with_own_handle(archive, path, own => {
      var text = own.text_reader(text_cached_pages), more = Occurrences.new()
      spans = if places is some(all) { key.spans(edit text, all, part) } else { [part] }
      for span in spans { more.search(edit text, phrase, span) }
      more
    }),
    (edit earlier, take more) => earlier.append(more),
  )

  found
}

// Returns them in order.
fn places_of(archive: Archive, path: Path, key: Keyword) -> List<Size> {
  (plan, limit) = (Plan.in_any_case(archive, key.word), keyword.max_places(archive))
  var places = cores.fold(
    plan.parts(),
    :any_order,
    List<Size>(),
    ((first, end)) => with_own_handle(
      archive,
      path,
      own => key.places(own, plan, first, end, limit),
    ),
    (edit all, take more) => {
      all.append(more)
      if all.size > limit { fail TooCommon {} }
    },
  )

  places.sort_by_int(at => at)
  places
}

// Returns the index of the occurrence that each one repeats, or none for an original.
pub fn parents_of(
  archive: Archive,
  path: Path,
  phrase: LoosePhrase,
  found: Occurrences,
) -> List<Size?> {
  (parents, _) = cores.fold_stream(
    Size(0),
    (edit index) => next_part(edit index, found.list.size, parents_per_part),
    :in_order,
    List<Size?>(),
    part => with_own_handle(archive, path, own => {
      var text = own.text_reader(16)
      List.filled_by(part.end - part.start, i => found.parent_of(edit text, phrase, part.start + i))
    }),
    (edit earlier, take more) => earlier.append(more),
  )

  parents
}
