// What holds partway through a read, and while segments are written.
part of stored_text

pub proof fn staying_placed(segments: [Segment], pages: [u8], contents: [u8], longer: [u8]) {
  require are_placed(segments, pages, contents), contents.is_prefix_of(longer)
  claim are_placed(segments, pages, longer)

  if segments.last() is some(last) {
    staying_placed(segments[..segments.size - 1], pages[..last.first * page_size], contents, longer)
  }
}

// These gaps are in order between `from` and `to`.
spec fn lie_between(gaps: [Reference], from: Int, to: Int) -> Bool {
  every i, gap in gaps {
    from <= gap.start
      and gap.start + gap.size <= to
      and gap.size > 0
      and every k in 0..i { gaps[k].start + gaps[k].size <= gap.start }
  }
}

// `bytes` has the text up to `to`, apart from these gaps, which repeat earlier text.
spec fn has_all_but(gaps: [Reference], bytes: [u8], start: Int, mail: Mail, to: Int) -> Bool {
  (every gap in gaps { repeats(mail.text, gap) }) and every at in start..to {
    has_byte(bytes, start, mail, at) or any gap in gaps { gap.start <= at < gap.start + gap.size }
  }
}

spec fn are_done(followed: [Reference], mail: Mail, start: Int, end: Int) -> Bool {
  every reference in followed {
    reference.size == 0
      or (start <= reference.start <= end - reference.size and repeats(mail.text, reference))
  }
}
