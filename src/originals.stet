// Finds the originals of a phrase, which are the occurrences that aren't inside a reference.
//
// An original is either inside a run of fresh text on one page, or crosses a joint. The indexes
// give the pages and the joints to look at, and then the text there is searched, in parts that
// cores can take separately.
import io
import masks
import ./archive { Archive, Phrase }
import ./copies { CopyReader, Place }
import ./excerpts { Nearby }
import ./format3/fresh_seams as old_seams
import ./fresh_seams { Query }
import ./joints { Candidate }
import ./matches { are_matches, is_rising, matches_in }
import ./pages { Cache, Run, page_size }
import ./stored_text { TextReader }
import ./text_page { Step }
import ./unreadable { Unreadable }

const max_run_pages = 32
const max_skipped_pages = 3  // Reading this many pages costs less than a read of its own.
const min_parts = 12
const max_part_work = 2000
const min_part_size = 128
const scan_size = 1 << 17

// Checking joints follows chains of references, which pays for a larger cache if there are many.
const many_joints = 2000

// Where to look. `pages` is none if it's all of them.
pub type Plan {
  pages: List<Size>?,
  joints: List<Candidate>,
  pub readonly page_count: Size,
  ignores_case: Bool = false,
}

pub fn Plan.new(archive: Archive, phrase: Phrase) -> Plan {
  (contents, source) = (archive.contents, archive.pages)
  var cache = Cache.new(16)
  pages = if contents.has_format3_tables {
    format3_pages(archive, edit cache, phrase)
  } else {
    fresh_pages(archive, edit cache, phrase)
  }

  candidates = joints.find(source, edit cache, contents.joint_tables, phrase)
  Plan { pages, joints: candidates, page_count: contents.text.page_count() }
}

// The same for a phrase in lower case, whose letters may be capitals in the mail. The index of
// fresh seams tells those apart, so every page is searched.
pub fn Plan.in_any_case(archive: Archive, phrase: Phrase) -> Plan {
  var cache = Cache.new(16)
  Plan {
    pages: none,
    joints: joints.find(
      archive.pages,
      edit cache,
      archive.contents.joint_tables,
      phrase,
      ignores_case: true,
    ),
    page_count: archive.contents.text.page_count(),
    ignores_case: true,
  }
}

// Returns the pages whose fresh text may have the phrase, or none if it's too short to look up.
fn fresh_pages(archive: Archive, edit cache: Cache, phrase: Phrase) -> List<Size>? {
  query = try Query.of(phrase)
  var found = List<Size>()
  for i, segment in archive.contents.text.segments {
    query.find(archive.pages, edit cache, segment, archive.contents.fresh_tables[i], edit found)
  }

  found
}

// The same, by the index that the second and third formats have.
fn format3_pages(archive: Archive, edit cache: Cache, phrase: Phrase) -> List<Size>? {
  var query = try old_seams.Query.of(phrase), found = List<Size>()
  for i, segment in archive.contents.text.segments {
    table = archive.contents.fresh_tables[i]
    if i == 0 { query.rank(archive.pages, edit cache, segment, table) }
    query.find(archive.pages, edit cache, segment, table, edit found)
  }

  found
}

// Returns how many pages and joints there are to look at.
pub fn Plan.work(self) -> Int { (@pages?.size else @page_count) + @joints.size }

// Divides the text pages into ranges for cores to take.
pub fn Plan.parts(self) -> List<(Size, Size)> {
  // Each page is in exactly one part, and the parts are in order.
  claim divide(result, @page_count)

  part_size = @page_count.ceil_div(max(@work() / max_part_work, min_parts))
  var parts = List<(Size, Size)>(), first = 0
  while first < @page_count {
    invariant divide(parts, min(first, @page_count))

    // What's repeated most was first written early, so the first pages have the largest trees.
    size = if @work() > max_part_work {
      min(part_size, max(first, min_part_size))
    } else {
      part_size
    }

    parts.push((first, min(first + size, @page_count)))
    first += size
  }

  parts
}

// These ranges aren't empty, and follow each other from 0 to `end`.
spec fn divide(parts: [(Size, Size)], end: Int) -> Bool {
  (if parts.last() is some(last) { last.1 } else { 0 }) == end and every i, part in parts {
    part.0 < part.1 and part.0 == if i == 0 { 0 } else { parts[i - 1].1 }
  }
}

// An original at `at` in the text, and what came with it of the text on each side.
pub data Original { at: Size, place: Place, nearby: Nearby = Nearby {} }

// What one core reads an archive through.
pub data Readers { text: TextReader, copies: CopyReader }

pub fn Readers.new(archive: Archive, plan: Plan) -> Readers {
  cached_pages = if plan.joints.size >= many_joints { 512 } else { 16 }
  Readers { text: archive.text_reader(cached_pages), copies: archive.copy_reader() }
}

// Passes `visit`, in order, each original that starts on the text pages from `first` up to `end`.
pub inline fn Plan.each_original<E>(
  self,
  archive: Archive,
  edit readers: Readers,
  phrase: Phrase,
  first: Size,
  end: Size,
  visit: fn(edit Readers, Original) fails E | Unreadable | io.Error,
) {
  crossing = @crossing_joints(archive, edit readers, phrase, first, end)
  wanted = @pages_between(first, end)
  var run = Run.new(), offsets = List<Size>(), next = 0, lowered = [u8(0); page_size]
  for i, number in wanted {
    place = archive.contents.text.place_of(number)
    if not run.has(place) {
      run.fetch(archive.pages, place, place + run_size(archive, wanted[i..]))
    }

    page = run.checked(place) else fail Unreadable.damaged
    (fresh_start, fresh_end) = text_page.fresh_bounds(page)
    offsets.clear()
    if @ignores_case {
      lowered.copy_from(page[..page_size])
      make_lower_case(edit lowered)
    }

    find_all(
      if @ignores_case { lowered } else { page },
      fresh_start,
      fresh_end,
      phrase,
      edit offsets,
    )
    if offsets.is_empty() { continue }
    var step = Step.first(page)
    for offset in offsets {
      while step.run_end <= offset { step.next(page) }
      if offset + phrase.size > step.run_end { continue }
      at = step.start + (offset - step.run_start)
      while next < crossing.size and crossing[next].0 < at {
        visit(edit readers, Original { at: crossing[next].0, place: crossing[next].1 })
        next += 1
      }

      visit(edit readers, Original {
        at: Size.of(at) else fail Unreadable.damaged,
        place: Place { message: step.message, offset: at - step.message_start },
        nearby: Nearby {
          before: page[step.run_start..offset],
          after: page[offset + phrase.size..step.run_end],
          starts_line: step.run_starts_line(),
          ends_line: step.run_ends_line(),
        },
      })
    }
  }

  for (at, place) in crossing[next..] { visit(edit readers, Original { at, place }) }
}

fn Plan.pages_between(self, first: Size, end: Size) -> List<Size> {
  claim if @pages is none {
    result.size == end - first and every i, page in result { page == first + i }
  }

  claim if @pages is some(all) and is_rising(all) {
    is_rising(result)
      and every page: Size { result.has(page) == (all.has(page) and first <= page < end) }
  }

  pages = @pages else return List.filled_by(end - first, i => first + i)
  copy pages[pages.partition_point(page => page < first)..pages.partition_point(page => page < end)]
}

// Returns how many pages to read at once, from the first that's wanted.
fn run_size(archive: Archive, wanted: [Size]) -> Size {
  var last = wanted[0]
  for page in wanted[1..] {
    if page - wanted[0] >= max_run_pages or page - last > max_skipped_pages + 1 { break }
    last = page
  }

  min(last + 1, archive.contents.text.segment_end(wanted[0])) - wanted[0]
}

simd fn make_lower_case(edit bytes: [u8]) {
  for edit byte in bytes { byte = byte.lower_ascii() }
}

// Makes `offsets` each one from `start` on where a page has the phrase, without passing `end`.
simd fn find_all(page: [u8], start: Size, end: Size, phrase: [u8], edit offsets: List<Size>) {
  require not phrase.is_empty(), start <= end <= page_size, page.size >= page_size
  proved require offsets.is_empty()
  claim are_matches(offsets, page, phrase, start, end - phrase.size + 1)

  (last, middle) = (phrase.size - 1, phrase.size / 2)
  starts_end = end - last
  if starts_end < 64 {
    for at in start..starts_end {
      if page[at..].starts_with(phrase) { offsets.push(at) }
    }

    return
  }

  (a, b, c) = (phrase[0], phrase[middle], phrase[last])
  for from in start..starts_end by 64 {
    // The last block steps back to stay inside the page.
    at = min(from, starts_end - 64)
    (heads, middles, tails) = (page[at..][..64], page[at + middle..][..64], page[at + last..][..64])
    var likely =
      masks.bitmask_x64(k => (heads[k] == a) & (middles[k] == b) & (tails[k] == c)) >> (from - at)
    spec var done = 0
    while likely != 0 {
      invariant 0 <= done <= 64 and from + done <= starts_end
      invariant are_matches(offsets, page, phrase, start, from + done)
      invariant every k in 0..64 {
        if (likely >> k) & 1 == 1 {
          done <= k < starts_end - from
        } else {
          not (done <= k < starts_end - from and appears_at(page, phrase, from + k))
        }
      }

      offset = from + likely.trailing_zeros()
      if page[offset..offset + phrase.size] == phrase { offsets.push(offset) }
      spec done = offset - from + 1
      likely &= likely - 1
    }
  }
}

// A range of positions in the text.
pub data Span { start: Size, end: Size }

// Returns, in order, the originals that start on these pages and cross a joint.
fn Plan.crossing_joints(
  self,
  archive: Archive,
  edit readers: Readers,
  phrase: Phrase,
  first: Size,
  end: Size,
) -> List<(Size, Place)> {
  var found = List<(Size, Place)>(), chunk = List<u8>()
  if @joints.is_empty() { return found }
  text_size = archive.contents.text.size
  low = if first == 0 { 0 } else { readers.text.page_start(first) }
  high = if end == @page_count { text_size } else { readers.text.page_start(end) }
  for span in merged(@spans_to_search(edit readers.text, phrase, low, high, text_size)) {
    for from in span.start..span.end by scan_size {
      // This reads on just far enough for a phrase that starts at the chunk's last byte.
      chunk.clear()
      chunk.grow_to(min(scan_size + phrase.size - 1, span.end - from), 0)
      readers.text.read(from, edit chunk)
      if @ignores_case { make_lower_case(edit chunk) }
      for offset in matches_in(chunk, phrase) {
        at = from + offset
        if at >= high { break }
        step = readers.text.step_at(at)
        if at + phrase.size <= run_or_reference_around(step, at).1 { continue }
        place = Place { message: step.message, offset: at - step.message_start }
        if place.offset + phrase.size <= readers.copies.record(place.message).size {
          found.push((at, place))
        }
      }
    }
  }

  found
}

// Returns parts of the text, among which is each occurrence that starts from `low` up to `high` and
// crosses a joint.
fn Plan.spans_to_search(
  self,
  edit text: TextReader,
  phrase: Phrase,
  low: Size,
  high: Size,
  text_size: Size,
) -> List<Span> {
  var spans = List<Span>()
  for joint in @joints[@joints.partition_point(joint => joint.at <= low)..] {
    if joint.at > high { break }

    // Only an occurrence's first joint is needed, so its head is within one run or reference.
    (earliest, _) = run_or_reference_around(text.step_at(joint.at - 1), joint.at - 1)
    if joint.at - joint.least < earliest { continue }
    spans.push(Span {
      start: max(joint.at - joint.most, earliest),
      end: min(joint.at - joint.least + phrase.size, text_size),
    })
  }

  spans
}

// Returns the bounds of the step's whole run of fresh text or of its reference, whichever has the
// byte at `at`.
fn run_or_reference_around(step: Step, at: Size) -> (Int, Int) {
  if at < step.middle() { (step.start, step.middle()) } else { (step.middle(), step.end()) }
}

// Joins the spans that overlap, so that no text is searched twice, and no occurrence is found
// twice.
fn merged(take spans: List<Span>) -> List<Span> {
  claim are_apart(result)
  claim every span in old spans { is_inside(span, result) }

  spans.sort_by_int(span => span.start)
  var joined = List<Span>()
  for i, span in spans {
    invariant are_apart(joined) and every k in 0..i { is_inside(spans[k], joined) }
    invariant every done in joined { i > 0 and done.start <= spans[i - 1].start }

    if edit joined.last() is some(last) and span.start < last.end {
      last.end = max(last.end, span.end)
    } else {
      joined.push(span)
    }
  }

  joined
}

pub spec fn are_apart(spans: [Span]) -> Bool {
  every i in 0..spans.size {
    every k in 0..i { spans[k].end <= spans[i].start }
  }
}

spec fn is_inside(span: Span, spans: [Span]) -> Bool {
  any outer in spans { outer.start <= span.start and span.end <= outer.end }
}
