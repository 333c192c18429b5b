// mapjoin PAGES... --out FOLDER
//
// This is the only module that reads or writes anything, in its parts reading and saving.
import cli
import error
import file_details
import file_trees
import io
import printf
import system
import ./atlas
import ./decisions { Decisions }
import ./detection/margin_search
import ./earlier_run { EarlierRun }
import ./landmarks
import ./links
import ./margins { Margins }
import ./matching
import ./printout { Page }
import ./report { Report }
import ./result_names { index_file, is_result_name }

part reading, saving

// Nothing is written but one folder.
claim never uses files except [
  files.read,
  file_trees.save_tree_with,
  file_trees.TreeWriter.add_file,
]

// What's saved is the report on the joined pages.
claim before save(_, saved) { last Report.of(_) returned made and saved == made.files }
claim before Report.of(joined) { last atlas.join(_, _, _) returned made and joined == made }

// The ways that a run can fail. Each one holds the message for the user.
type Failure = bad_input(Text) | not_saved(Text)

fn run(options: Options) -> Report {
  claim before atlas.join(_, min_evidence, _) { min_evidence == options.min_evidence }
  claim before save(given, _) { given.replace == options.replace }

  // The pages are joined by the decisions that were read, and by no others.
  claim before atlas.join(_, _, written) {
    last read_decisions(_, _) returned read and written == read.written
  }

  // Each page that was read is joined, and stripping has moved none of its characters.
  claim before atlas.join(stripped, _, _) {
    last read_pages(_) returned read and printout.are_cut_from(stripped, read)
  }

  var pages = read_pages(options.sources)
  decided = read_decisions(options.decisions, pages)
  if options.margins is some(text) {
    sizes = Margins.parse(text) else panic("the option's type has checked it")
    for edit page in pages { margins.strip(edit page, sizes) }
  } else {
    margin_search.strip_repeated(edit pages, options.min_evidence, decided.joins)
  }

  results = Report.of(atlas.join(pages, options.min_evidence, decided.written))
  save_results(options, results.files)
  results
}

fn report_error(exit_code: u8, message: Str) -> u8 {
  io.report(exit_code, "mapjoin: {system.unquoted_line(message)}")
}

fn main() -> u8 {
  claim file_trees.save_tree_with.calls.size <= 1

  // Once there's a report, the exit code says whether it was saved and whether it has problems.
  claim every Report.of(_) returned made {
    result
      == if not file_trees.save_tree_with returned _ {
        3
      } else if made.has_problems {
        1
      } else {
        0
      }
  }

  options = cli.read<Options>("mapjoin") catch e { return cli.report(e) }
  results = run(options) catch failure {
    return match failure {
      :bad_input(message) => report_error(2, message)
      :not_saved(message) => report_error(3, message)
    }
  }

  Console.print(results.summary)
  if results.has_problems { 1 } else { 0 }
}

type Sources = List<cli.File> where it.size > 0

type Evidence = Int where it >= landmarks.Kind.number.evidence, "must be at least 4"

type MarginsText = Text
  where Margins.parse(it) is not none, "must be one number or four, as in 2,1,1,1"

// Joins overlapping pages of a character map, and lists its holes and disagreements.
data Options {
  sources: Sources,  // text files, or folders of them
  out: cli.File,     // a new or empty folder for the results
  replace: Bool,     // let --out be an earlier run's folder, and replace its results

  // the top, right, bottom and left margins, if they shouldn't be detected
  margins: MarginsText?,

  // what a join needs: a parcel number counts 4, and a corner 1
  min_evidence: Evidence = matching.default_min_evidence,

  // a file of lines such as "join A LINE COLUMN B LINE COLUMN", "apart A B" and "alone A"
  decisions: cli.File?,
}

Options is cli.Cli {
  sources as "PAGES",
  out as "-o --out FOLDER",
  margins as "--margins T,R,B,L",
  decisions as "--decisions FILE"
}
