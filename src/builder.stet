// Makes an archive. While one batch of messages is parsed, the one before it is indexed and
// written.
import crc
import parallel
import ./archive { Contents, describe }
import ./chains { Chains }
import ./copies { Batch, Copies }
import ./fresh_seams
import ./joints { JointTable }
import ./mail { Mail }
import ./page_format { Stored, as_stored, references_in }
import ./pages { Sealer, page_size, seals }
import ./parser { Parser }
import ./pieces { Depth, Reference }
import ./stored_text { Segment, StoredText, are_placed, staying_placed }
import ./text_page

// What went into an archive.
pub data Built {
  file_size: Size,
  fresh_size: Size,
  reference_count: Size,
  seam_count: Size,
  parts: ProofOnly<Parts> = proof_only(Parts {}),
}

// The file that a build wrote, and what's in it.
pub spec data Parts {
  file: [u8] = [],
  contents: [u8] = [],  // The file without its signature and checksums.
  segments: [Segment] = [],
  pages: [u8] = [],  // Of text.
  references: [Reference] = [],
}

// The file's pages of text have all the mail, as fresh bytes and exactly these references.
pub spec fn Parts.store(self, mail: Mail) -> Bool {
  seals(@file, @contents)
    and describe(@contents, mail.text.size, @segments)
    and are_placed(@segments, @pages, @contents)
    and page_format.lay_out(@pages, mail, 0, mail.text.size)
    and references_in(@pages) == as_stored(@references)
}

pub spec fn Parts.are_sound(self, mail: Mail, max_depth: Depth) -> Bool {
  (every reference in @references { pieces.repeats(mail.text, reference) })
    and every at in 0..mail.text.size { pieces.hops(@references, at) <= max_depth }
}

// How the work is divided. Tests make these small. Each segment costs every search a few reads.
pub data Division {
  batch_size: Size = 1 << 26,  // In bytes of mail.
  segment_pages: Size = fresh_seams.max_segment_pages,
  joint_span: Size = joints.usual_span,
}

// Passes the archive's file to `write`, a block at a time.
pub fn build<E>(
  mail: Mail,
  max_depth: Depth,
  division: Division,
  write: nonblocking fn([u8]) fails E,
) -> Built {
  require mail.bounds[0] == 0, mail.bounds.last() == mail.text.size

  // The file holds the mail. Its references are true, and no chain of them is too long.
  claim if succeeds {
    result.parts.store(mail) and result.parts.are_sound(mail, max_depth)
  }

  var parser = Parser.new(mail, max_depth), draft = Draft { division }
  draft.sealer.add(stamp_for(mail, max_depth).le_bytes(), write)
  var first = 0, end = 0, references = List<Reference>()
  while end < mail.message_count() {
    invariant 0 <= first <= end < mail.bounds.size
      and (first < end or (end == 0 and references == []))
    invariant as_stored(parser.settled()) == draft.references() + as_stored(references)

    next_end = mail.bounds[end + 1..mail.message_count()].partition_point(bound => {
      bound - mail.bounds[end] < division.batch_size
    })
      + end
      + 1

    if end == 0 {
      parser.parse_past(mail, mail.bounds[next_end])
    } else {
      _ = parallel.both_complete(
        () => {
          draft.lay_out(mail, first, end, references)
          draft.write_text(keeps_last_part: true, write)
        },
        () => parser.parse_past(mail, mail.bounds[next_end]),
      )
    }

    (first, end) = (end, next_end)
    parser.settle(mail.bounds[end], edit references)
  }

  if first < end { draft.lay_out(mail, first, end, references) }
  finish(take draft, mail, parser.into_chains(), max_depth, write)
}

// A release that writes other pages for the same mail and depth has to raise this, or the pages of
// its archives could be mixed with an earlier release's unnoticed. That has happened three times.
// It isn't the format's version.
const stamp_seed = 3

// Tells this archive's pages from another's. It's a checksum of all that decides them, so that the
// same mail and depth still give the same file.
fn stamp_for(mail: Mail, max_depth: Depth) -> u32 {
  var sum = crc.crc32c(stamp_seed, mail.text)
  for bound in mail.bounds { sum = crc.crc32c(sum, u64(bound).le_bytes()) }
  crc.crc32c(sum, [max_depth])
}

fn finish<E>(
  take draft: Draft,
  mail: Mail,
  chains: Chains,
  max_depth: Depth,
  write: nonblocking fn([u8]) fails E,
) -> Built {
  require chains.settled_count == chains.references.size
  proved require draft.reaches(mail, mail.text.size)
    and draft.references() == as_stored(chains.settled())
  claim if succeeds {
    result.parts.store(mail) and result.parts.are_sound(mail, max_depth)
  }

  // A build only succeeds if its references pass the proved check.
  claim if succeeds {
    pieces.are_sound(mail.text, chains.references, chains.evidence(), max_depth)
  }

  (references, page_starts, span) =
    (chains.references[..], draft.page_starts.take(), draft.division.joint_span)
  (_, (tables, batches)) = parallel.both_complete(
    () => draft.write_text(keeps_last_part: false, write),
    () => parallel.both_complete(
      () => index_joints(mail.text, references, page_starts, span),
      () => copies.build(mail, references),
    ),
  )

  spec with_text = draft
  (contents, is_sound) = parallel.both_complete(
    () => draft.write_tables(mail, max_depth, page_starts, tables, batches, write),
    () => pieces.are_sound(mail.text, references, chains.evidence(), max_depth),
  )

  if not is_sound {
    panic("the parser proposed a reference that's wrong or too deep")
  }

  file_size = draft.end_file(contents, write)
  proof staying_placed(draft.segments, draft.pages, with_text.sealer.added, draft.sealer.added)
  Built {
    file_size,
    fresh_size: mail.text.size - references.sum(reference => Int(reference.size)),
    reference_count: references.size,
    seam_count: draft.seam_count,
    parts: proof_only(
      Parts {
        file: draft.sealer.file(),
        contents: draft.sealer.added,
        segments: contents.text.segments,
        pages: draft.pages,
        references,
      }
    ),
  }
}

type Draft {
  division: Division,
  sealer: Sealer = Sealer.new(),
  unwritten: List<u8> = [],  // Pages of text.
  table: List<u8> = [],      // This is only kept for its memory.
  page_starts: List<Size> = [],
  segments: List<Segment> = [],
  fresh_tables: List<Size> = [],
  seam_count: Size = 0,
  pages: ProofOnly<List<u8>> = proof_only([]),  // The pages of text that have been written.
}

spec fn Draft.is_placed(self) -> Bool {
  are_placed(@segments, @pages, @sealer.added) and @unwritten.size % page_size == 0
}

// The pages so far have the mail up to `end`.
spec fn Draft.reaches(self, mail: Mail, end: Int) -> Bool {
  @is_placed() and page_format.lay_out(@pages + @unwritten, mail, 0, end)
}

spec fn Draft.references(self) -> [Stored] { references_in(@pages + @unwritten) }

fn Draft.lay_out(edit self, mail: Mail, first: Size, end: Size, references: [Reference]) {
  proved require first <= end < mail.bounds.size and @reaches(mail, mail.bounds[first])
  claim @reaches(mail, mail.bounds[end])
  claim @references() == (old self).references() + as_stored(references)

  start = @unwritten.size
  spec before = @pages + @unwritten
  text_page.write(edit @unwritten, mail, first, end, references)
  proof page_format.joining(
    before,
    @unwritten[start..],
    mail,
    0,
    mail.bounds[first],
    mail.bounds[end],
  )
  for page in @unwritten[start..].chunks(page_size) { @page_starts.push(text_page.start_of(page)) }
}

// Writes the pages that have been laid out, in segments that are each followed by their seams.
// Those that don't fill a segment may be kept until there are more.
fn Draft.write_text<E>(edit self, keeps_last_part: Bool, write: nonblocking fn([u8]) fails E) {
  proved require @is_placed()
  claim if succeeds {
    @is_placed() and @pages + @unwritten == old @pages + old @unwritten
  }

  claim if succeeds and not keeps_last_part { @unwritten == [] }

  size = @division.segment_pages * page_size
  end = if keeps_last_part { @unwritten.size / size * size } else { @unwritten.size }
  for start in 0..end by size {
    invariant start % page_size == 0 and @pages == old @pages + @unwritten[..min(start, end)]
    invariant are_placed(@segments, @pages, @sealer.added)

    text = @unwritten[start..min(start + size, end)]
    spec before = self
    @sealer.pad()
    first = if @segments.last() is some(last) { last.first + last.count } else { 0 }
    @segments.push(Segment {
      first,
      count: text.size / page_size,
      place: @sealer.address / page_size,
    })

    @sealer.add(text, write)
    @seam_count += fresh_seams.build(edit @table, text)
    @fresh_tables.push(@sealer.address)
    @sealer.add(@table, write)
    @pages = proof_only(@pages + text)
    proof staying_placed(before.segments, before.pages, before.sealer.added, @sealer.added)
    prove @segments[..before.segments.size] == before.segments
      and @pages[..before.pages.size] == before.pages
  }

  @unwritten.remove_range(0, end)
}

type Joints { start: Size, most: Size, count: Size, table: List<u8> }

fn index_joints(
  text: [u8],
  references: [Reference],
  page_starts: [Size],
  span: Size,
) -> List<Joints> {
  parallel.filled_by(text.size.ceil_div(span), k => {
    var table = List<u8>()
    (start, end) = (k * span, min((k + 1) * span, text.size))
    (most, count) = joints.build(edit table, text, references, page_starts, start, end)
    Joints { start, most, count, table }
  })
}

fn Draft.write_tables<E>(
  edit self,
  mail: Mail,
  max_depth: Depth,
  page_starts: [Size],
  tables: [Joints],
  batches: [Batch],
  write: nonblocking fn([u8]) fails E,
) -> Contents {
  claim if succeeds {
    (old @sealer).added.is_prefix_of(@sealer.added)
      and result.text.segments == @segments
      and result.text.size == mail.text.size
  }

  var joint_tables = List<JointTable>()
  for part in tables {
    joint_tables.push(JointTable { start: part.start, count: part.most, address: @sealer.address })
    @sealer.add(part.table, write)
    @seam_count += part.count
  }

  records = @sealer.address
  for batch in batches { @sealer.add(batch.records, write) }
  table = Copies { message_count: mail.message_count(), records, directory: @sealer.address }
  @sealer.add(copies.directory_of(batches), write)

  directory = @sealer.address
  @sealer.add(stored_text.directory_of(page_starts, mail.text.size), write)
  text = StoredText { size: mail.text.size, max_depth, segments: @segments, directory }
  Contents { text, fresh_tables: @fresh_tables, joint_tables, copies: table }
}

// Until this is done, the file isn't an archive. Returns its size.
fn Draft.end_file<E>(edit self, contents: Contents, write: nonblocking fn([u8]) fails E) -> Size {
  claim if succeeds {
    (old @sealer).added.is_prefix_of(@sealer.added)
      and seals(@sealer.file(), @sealer.added)
      and describe(@sealer.added, contents.text.size, contents.text.segments)
  }

  last_bytes = contents.encode(pages_before: @sealer.address / page_size)
  @sealer.pad(last_bytes.size)
  proof archive.ending(@sealer.added, last_bytes, contents.text)
  @sealer.add(last_bytes, write)
  @sealer.finish(write)
}
