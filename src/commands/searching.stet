// Prints the trees and the totals of a search, plain or loose.
import cli
import cores
import io
import /src/archive { Archive, Phrase }
import /src/buffer { Buffer }
import /src/format1/report as old_report
import /src/loose_report
import /src/originals { Plan }
import /src/report { Search, Totals }
import /src/trees { Trees }
import /src/words { LoosePhrase }
import ./loose_finding
import ./opened { current, with_archive }
import ./refused { Refused }
import ./sharing { print_part, with_own_handle }

const output_block_size = 1 << 16

// Starting the other cores takes about as long as looking at this many pages and joints.
pub const min_shared_work = 500

pub type Query = plain(Phrase) | loose(LoosePhrase)

// Refuses words that leave nothing to look for.
pub fn Query.of(words: [u8], is_loose: Bool) -> Query {
  if is_loose and LoosePhrase.of(words) is some(phrase) { return :loose(phrase) }
  if not is_loose and Phrase.of(copy words) is some(phrase) { return :plain(phrase) }
  fail Refused { message: "the phrase is empty" }
}

// Prints only the totals unless it `draws`. Returns the exit code.
pub fn search(name: cli.File, query: Query, draws: Bool) -> u8 {
  var totals = Totals {}
  with_archive(name, (edit opened) => io.with_stdout(print => {
    totals = match query {
      :plain(phrase) => match edit opened {
        :current(archive) => print_trees(archive, name.path(), phrase, draws, print)
        :format1(archive) => old_report.search(edit archive, phrase, draws, print)
      }
      :loose(phrase) => print_loose_trees(
        current(opened, name, "a loose search"),
        name.path(),
        phrase,
        draws,
        print,
      )
    }

    print(totals.line())
  }))

  totals.exit_code()
}

fn print_trees(
  archive: Archive,
  path: Path,
  phrase: Phrase,
  draws: Bool,
  print: fn([u8]) fails io.Error,
) -> Totals {
  plan = Plan.new(archive, phrase)
  if plan.work() < min_shared_work {
    forest = Search { archive, phrase, plan, draws }.follow(0, plan.page_count)
    print_in_blocks(forest.trees, print)
    return Totals.of(forest)
  }

  cores.fold(
    plan.parts(),
    if draws { :in_order } else { :any_order },
    Totals {},
    ((first, end)) => with_own_handle(archive, path, own => {
      forest = Search { archive: own, phrase, plan, draws }.follow(first, end)
      var out = Buffer.new()
      forest.trees.draw(edit out, _ => {})
      (Totals.of(forest), out.into_list())
    }),
    (edit totals, take part) => {
      totals.add(part.0)
      print_part(part.1)
    },
  )
}

fn print_loose_trees(
  archive: Archive,
  path: Path,
  phrase: LoosePhrase,
  draws: Bool,
  print: fn([u8]) fails io.Error,
) -> Totals {
  found = loose_finding.occurrences_of(archive, path, phrase)
  parents = loose_finding.parents_of(archive, path, phrase, found)
  if draws {
    print_in_blocks(loose_report.trees_of(archive, phrase, found, parents), print)
  }

  Totals { originals: parents.count(parent => parent is none), occurrences: parents.size }
}

fn print_in_blocks(trees: Trees, print: fn([u8]) fails io.Error) {
  var out = Buffer.new()
  trees.draw(edit out, (edit lines) => {
    if lines.size >= output_block_size {
      print(lines.contents())
      lines.truncate(0)
    }
  })

  print(out.contents())
}
