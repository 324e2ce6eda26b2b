// parish-pages SITE OUT [--answers FILE]
//
// Reads the old site, and writes the import and the review list to a new folder.
import cli
import file_trees
import io
import system
import ./answering { Outcome }
import ./answers { Refusal }
import ./dates { Order }
import ./kinds { Kind }
import ./migration
import ./records { Record }
import ./review
import ./site
import ./spreadsheet

// Lifts the pages in the folder SITE into notices, events and standing pages, and writes an import
// and a review list to the new folder OUT.
data Options {
  site: cli.File,
  out: cli.File,
  dates: Order?,       // how to read a date such as 5/3/2019
  answers: cli.File?,  // an earlier review.csv, with your answers in its last column
}

Options is cli.Cli {
  site as "SITE", out as "OUT", dates as "--dates", answers as "--answers FILE"
}

// No CSV file that's saved has a formula in it.
claim before save(_, files) {
  every (name, text) in files { not name.ends_with(".csv") or spreadsheet.is_safe(text) }
}

// The import is only saved together with its review list, and nothing is saved in any other way.
claim before save(_, files) {
  any (name, _) in files { name == "review.csv" }
}

claim never uses files except [files.read, save]

// Nothing is saved inside the old site, or in place of earlier results.
claim before save(out, _) {
  any cli.read<Options>(_, _, _, _, _) returned options {
    out == options.out.path() and io.is_within(out, options.site.path()) returned false
  }
}

claim before file_trees.save_tree_with(_, options, _) { not options.replace_target }

const refused: u8 = 2
const not_written: u8 = 3

fn main() -> u8 {
  options = cli.read<Options>("parish-pages") catch e { return cli.report(e) }
  is_inside = io.is_within(options.out.path(), options.site.path()) catch e {
    return report(refused, "{e}")
  }

  if is_inside {
    return report(refused, "OUT is inside SITE, which is never changed")
  }

  old_site = site.read(options.site.path()) catch e { return report(refused, "{e}") }
  if old_site.pages.is_empty() { return report(refused, "SITE has no HTML pages") }

  migrated = migration.migrate(old_site.pages, options.dates)
  imported = records.of_entries(migrated.entries)
  rows = review.rows(migrated, imported, old_site.doubts)
  outcome = if options.answers is some(file) {
    answering.apply(
      answers.read(io.read_text(file.path())),
      migrated.entries,
      imported,
      rows,
    ) catch e {
      return match e {
        io.Error(error) => report(refused, "{error}")
        Refusal(refusal) => report_all(refusal)
      }
    }
  } else {
    Outcome { imported, rows }
  }

  save(options.out.path(), [
    ("import.json", records.to_json(outcome.imported)),
    ("import.csv", records.to_csv(outcome.imported)),
    ("review.csv", review.to_csv(outcome.rows)),
  ]) catch e {
    if e.code == "exists" {
      return report(refused, "OUT already exists, so name a new folder")
    }

    return report(not_written, "the results weren't saved: {e}")
  }

  Console.print(summary(old_site.pages.size, outcome.imported, outcome.rows.size))
  if options.answers is not none { Console.print(summary_of_answers(outcome)) }
  0
}

// The folder appears whole or not at all, and never replaces one that has anything in it, such as a
// review list that someone has been ticking off.
fn save(out: Path, files: [(Str, Text)]) {
  options = system.TreeOptions {
    max_total_bytes: Size.largest(),
    mode: 0o666,
    allow_empty_target: true,
  }

  file_trees.save_tree_with(out, options, tree => {
    for (name, text) in files { tree.add_file(name, fill: add => add(text)) }
  })
}

fn summary(page_count: Int, imported: [Record], row_count: Int) -> Text {
  counts = Kind.all.map(kind => imported.count(record => record.kind == kind).with_commas())
  merged = imported.sum(record => record.sources.size - 1)
  """
    Read {page_count.with_noun("page", "pages")}, and merged {merged.with_noun("repeat", "repeats")}.
    Notices: {counts[0]}. Events: {counts[1]}. Standing information: {counts[2]}.
    review.csv has {row_count.with_noun("row", "rows")}, with the most important first.
    """
}

fn summary_of_answers(outcome: Outcome) -> Text {
  left = outcome.rows.count(row => row.finding.action == "check").with_commas()
  (used, stale) = (outcome.used.with_commas(), outcome.stale.with_commas())
  "Answers used: {used}. Stale: {stale}. Rows left to check: {left}."
}

fn report_all(refusal: Refusal) -> u8 {
  for problem in refusal.problems {
    io.print_error("parish-pages: --answers: {problem.message()}")
  }

  refused
}

fn report(exit_code: u8, message: Str) -> u8 {
  io.report(exit_code, "parish-pages: {system.unquoted_line(message)}")
}
