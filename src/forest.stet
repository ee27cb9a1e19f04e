// Follows originals through their copies, and keeps the trees until they're drawn.
//
// A signature's tree has branches all over the archive, so going down one branch at a time would
// read the table of copies at random. Instead this sweeps through the messages once, in order. That
// works because a repeat never comes before what it repeats.
import io
import ./buffer { Buffer }
import ./copies { CopyReader, Place, Record }
import ./pieces { Depth }
import ./trees { Trees }
import ./unreadable { Unreadable }

// The records of this many messages stay in a cache, so they can be visited in any order.
const block_size = 128

// With this many visits in a block and the one before, it's quicker to read all of its records.
const min_dense_visits = 40

// A repeat that's still to be visited.
type Repeat { place: Place, node: Size, depth: Depth }

pub type Forest {
  phrase_size: Size,
  max_depth: Depth,
  draws: Bool,
  pub readonly original_count: Size = 0,
  pub readonly repeat_count: Size = 0,
  // The repeats in each block of messages, from `first_block` on. Those before `swept` are done.
  waiting: List<List<Repeat>> = [],
  first_block: Size = 0,
  swept: Size = 0,
  visits: Size = 0,  // Since the sweep came to its block.
  found: List<Place> = [],
  pub readonly trees: Trees = Trees.new(),  // These stay empty if they're only counted.
  // For proofs: the repeats that the table of copies has given, and those that were followed.
  given: ProofOnly<List<Place>> = proof_only([]),
  followed: ProofOnly<List<Place>> = proof_only([]),
}

spec fn Forest.times_waiting(self, place: Place) -> Int {
  @waiting.sum(block => block.count(repeat => repeat.place == place))
}

// Each repeat that was given is counted, and has either been followed or is ahead of the sweep.
pub spec fn Forest.is_in_order(self) -> Bool {
  @repeat_count == @given.size
    and (every block, repeats in @waiting { block >= @swept or repeats.is_empty() })
    and every place: Place {
      @given.count_of(place) == @followed.count_of(place) + @times_waiting(place)
    }
}

// The sweep has followed each repeat that it was given, exactly once.
pub spec fn Forest.is_complete(self) -> Bool {
  @repeat_count == @given.size
    and every place: Place { @given.count_of(place) == @followed.count_of(place) }
}

pub fn Forest.new(phrase_size: Size, max_depth: Depth, draws: Bool) -> Forest {
  claim result.is_in_order()

  Forest { phrase_size, max_depth, draws }
}

// Adds an original that comes after the others. `describe` adds its excerpt.
pub inline fn Forest.add_original<E>(
  edit self,
  edit copies: CopyReader,
  place: Place,
  describe: fn(edit Buffer, Record) fails E | Unreadable | io.Error,
) {
  claim if succeeds and (old self).is_in_order() { @is_in_order() }

  record = copies.record(place.message)
  if @original_count == 0 { @first_block = place.message / block_size }
  @original_count += 1
  node = if @draws { @trees.add_root() } else { 0 }
  first = @add_repeats(edit copies, record, place.offset, 0)
  if @draws {
    @trees.set_original(edit copies, node, first, record, place, (edit out) => {
      describe(edit out, record)
    })
  }

  if place.message / block_size > @first_block + @swept {
    @sweep_to(edit copies, place.message / block_size - @first_block)
  }
}

// Visits all the repeats that are left.
pub fn Forest.finish(edit self, edit copies: CopyReader) {
  claim if succeeds and (old self).is_in_order() { @is_complete() }

  @sweep_to(edit copies, 1 << 48)
}

// A visit may add repeats to this block, or to blocks that weren't there before.
fn Forest.sweep_to(edit self, edit copies: CopyReader, end: Size) {
  claim if succeeds and (old self).is_in_order() { @is_in_order() and @swept == end }

  if @swept >= @waiting.size {
    copies.read_ahead(replace(edit @visits, 0) >= min_dense_visits)
  }

  while @swept < min(end, @waiting.size) {
    block = @swept
    copies.read_ahead(@waiting[block].size + @visits >= min_dense_visits)
    @visits = 0
    while @waiting[block].pop() is some(repeat) {
      invariant if (old self).is_in_order() { @is_in_order() }

      @followed = proof_only(@followed + [repeat.place])
      @visit(edit copies, repeat)
    }

    if block + 1 < @waiting.size and @waiting[block + 1].is_empty() {
      @waiting.swap(block, block + 1)  // Its memory can be used again.
    } else {
      @waiting[block] = []
    }

    @swept += 1
  }

  @swept = end
}

inline fn Forest.visit(edit self, edit copies: CopyReader, repeat: Repeat) {
  claim if succeeds and (old self).is_in_order() { @is_in_order() }
  claim @swept == old @swept and @waiting.size >= old @waiting.size

  record = copies.record(repeat.place.message)
  first = @add_repeats(edit copies, record, repeat.place.offset, repeat.depth)
  if @draws {
    @trees.set_repeat(edit copies, repeat.node, first, record, repeat.place)
  }
}

// Returns the first of the repeats' nodes, or 0 if there are none.
inline fn Forest.add_repeats(
  edit self,
  edit copies: CopyReader,
  record: Record,
  offset: Size,
  depth: Depth,
) -> Size {
  claim if succeeds and (old self).is_in_order() { @is_in_order() }
  claim @swept == old @swept and @waiting.size >= old @waiting.size

  @visits += 1
  if offset + @phrase_size > record.size { fail Unreadable.damaged }
  copies.find(record, offset, offset + @phrase_size, edit @found)
  if @found.is_empty() { return 0 }
  if depth >= @max_depth { fail Unreadable.damaged }
  first = if @draws { @trees.add_repeats(@found.size) } else { 0 }
  @repeat_count += @found.size
  @given = proof_only(@given + @found)
  for i, place in @found {
    invariant if (old self).is_in_order() {
      (every block, repeats in @waiting { block >= @swept or repeats.is_empty() })
        and every other: Place {
          @times_waiting(other) == (old self).times_waiting(other) + @found[..i].count_of(other)
        }
    }

    block = place.message / block_size - @first_block
    if block < @swept { fail Unreadable.damaged }
    if block >= @waiting.size { @waiting.grow_to(block + 1, []) }
    @waiting[block].push(Repeat { place, node: first + i, depth: depth + 1 })
  }

  first
}
