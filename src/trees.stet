// The trees of a search, which are kept until they're drawn. A node is added before its lines are
// known, so that those can be written in whatever order reads the archive best.
import io
import ./buffer { Buffer }
import ./copies { CopyReader, Place, Record }
import ./unreadable { Unreadable }

// An occurrence, with its text among the lines. The repeats of one are side by side, from `first`
// on to the one that `is_last`. No repeat is the very first node, so a `first` of 0 means none.
type Node { first: Size = 0, line: Size = 0, line_size: u32 = 0, is_last: Bool }

pub type Trees { nodes: List<Node> = [], roots: List<Size> = [], lines: Buffer = Buffer.new() }

pub fn Trees.new() -> Trees { Trees {} }

// Returns the node for an original that comes after the others.
pub inline fn Trees.add_root(edit self) -> Size {
  @roots.push(@nodes.size)
  @nodes.push(Node { is_last: true })
  @nodes.size - 1
}

// Adds the nodes for all the repeats of one occurrence. Returns the first, or 0 if there are none.
pub inline fn Trees.add_repeats(edit self, count: Size) -> Size {
  for i in 0..count { @nodes.push(Node { is_last: i == count - 1 }) }
  if count == 0 { 0 } else { @nodes.size - count }
}

// Gives an original its lines and its first repeat. `describe` adds its excerpt.
pub inline fn Trees.set_original<E>(
  edit self,
  edit copies: CopyReader,
  node: Size,
  first: Size,
  record: Record,
  place: Place,
  describe: fn(edit Buffer) fails E | Unreadable | io.Error,
) {
  line = @lines.size
  add_place(edit @lines, place)
  copies.add_label(record, with_subject: true, edit @lines)
  if first != 0 { @lines.add("\n│  ") } else { @lines.add("\n   ") }
  describe(edit @lines)
  @lines.add("\n")
  @nodes[node] = Node { first, line, line_size: u32(@lines.size - line), is_last: true }
}

pub inline fn Trees.set_repeat(
  edit self,
  edit copies: CopyReader,
  node: Size,
  first: Size,
  record: Record,
  place: Place,
) {
  line = @lines.size
  add_place(edit @lines, place)
  copies.add_label(record, with_subject: false, edit @lines)
  @lines.add("\n")
  edit repeat = @nodes[node]
  (repeat.first, repeat.line, repeat.line_size) = (first, line, u32(@lines.size - line))
}

inline fn add_place(edit out: Buffer, place: Place) {
  out.add("message ")
  out.add_number(place.message + 1)
  out.add(", byte ")
  out.add_number(place.offset)
}

// Appends each tree, and an empty line after it. `drain` is given the output now and then, and may
// empty it.
pub inline fn Trees.draw<E>(self, edit out: Buffer, drain: fn(edit Buffer) fails E) {
  // The margin has the lines that go on down to later siblings. The path has the next sibling at
  // each level that has one, and how much of the margin is before it.
  var margin = Buffer.new(), path = List<(Size, Size)>()
  for root in @roots {
    out.add_part(@lines, @nodes[root].line, @nodes[root].line_size)
    if @nodes[root].first != 0 { path.push((@nodes[root].first, 0)) }
    while path.pop() is some((index, margin_size)) {
      if @nodes.get(index + 4) is some(soon) {
        @lines.prefetch(soon.line)
        @nodes.prefetch(soon.first)
      }

      node = @nodes[index]
      margin.truncate(margin_size)
      out.add_part(margin, 0, margin.size)
      if node.is_last { out.add("└─ ") } else { out.add("├─ ") }
      out.add_part(@lines, node.line, node.line_size)
      if not node.is_last { path.push((index + 1, margin_size)) }
      if node.first != 0 {
        if node.is_last { margin.add("   ") } else { margin.add("│  ") }
        path.push((node.first, margin.size))
      }

      drain(edit out)
    }

    out.add("\n")
    drain(edit out)
  }
}
