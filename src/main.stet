// mapjoin PAGES... --out FOLDER
//
// This is the only module that reads or writes anything.
import cli
import error
import file_details
import file_trees
import io
import printf
import system
import ./atlas
import ./decisions { Decisions }
import ./earlier_run { EarlierRun }
import ./landmarks
import ./detection/margin_search
import ./links
import ./margins { Margins }
import ./matching
import ./printout { Page }
import ./report { Report }
import ./result_names { index_file, is_result_name }

// Nothing is written but one folder.
claim never uses files except [
  files.read,
  file_trees.save_tree_with,
  file_trees.TreeWriter.add_file,
]

// What's saved is the report on the joined pages.
claim before save(_, saved) { last Report.of(_) returned made and saved == made.files }
claim before Report.of(joined) { last atlas.join(_, _, _) returned made and joined == made }

type Sources = List<cli.File> where it.size > 0

type Evidence = Int where it >= landmarks.Kind.number.evidence, "must be at least 4"

type MarginsText = Text
  where Margins.parse(it) is not none, "must be one number or four, as in 2,1,1,1"

// Joins overlapping pages of a character map, and lists its holes and disagreements.
data Options {
  sources: Sources,  // text files, or folders of them
  out: cli.File,     // a new or empty folder for the results
  replace: Bool,     // let --out be an earlier run's folder, and replace its results

  // the top, right, bottom and left margins, if they shouldn't be detected
  margins: MarginsText?,

  // what a join needs: a parcel number counts 4, and a corner 1
  min_evidence: Evidence = matching.default_min_evidence,

  // a file of lines such as "join A LINE COLUMN B LINE COLUMN", "apart A B" and "alone A"
  decisions: cli.File?,
}

Options is cli.Cli {
  sources as "PAGES",
  out as "-o --out FOLDER",
  margins as "--margins T,R,B,L",
  decisions as "--decisions FILE"
}

// The ways that a run can fail. Each one holds the message for the user.
type Failure = bad_input(Text) | not_saved(Text)

data OutsideLink { name: Text }

fn read_file(path: Path, name: Str) -> List<Page> {
  printout.parse_file(printf.replace_control_chars(name), io.read_text(path))
}

fn entry_at(folder: Path, below: Str) -> links.Entry {
  path = folder.inside(below) else panic("they're all plain names")
  stat = (io.stat_no_follow(path) catch _ { none }) else return :unreadable
  if stat.kind is not :link { return :plain }
  :link(system.decode_file_name(file_details.link_target(path)))
}

fn destination_of(source: cli.File, entry: io.Entry) -> links.Destination {
  if entry.stat.kind is not :link { return :inside }
  folder = source.path()
  links.destination_of(
    entry.name,
    source.text(),
    () => io.real_path(folder),
    below => entry_at(folder, below),
  )
}

fn read_source(source: cli.File) -> List<Page> {
  path = source.path()
  if io.stat(path)?.kind != :folder { return read_file(path, source.text()) }

  var pages = List<Page>()
  for entry in io.list(path) {
    if entry.name.starts_with(".") or entry.stat.kind is :folder { continue }
    name = "{source.text().trim_suffix("/")}/{entry.name}"
    place = destination_of(source, entry)
    if place is :outside { fail OutsideLink { name } }
    found = read_file("{path}/{entry.name}", name) catch io.Error(failure) {
      if failure.reason is :denied and place is :unknown { fail OutsideLink { name } }
      fail failure
    }

    pages.append(found)
  }

  pages
}

fn read_pages(sources: Sources) -> List<Page> {
  pages = sources.flat_map(source => read_source(source)) catch e {
    fail Failure.bad_input(match e {
      io.Error(failure) => failure.unquoted()
      printout.ControlCharacter(found) => "{found.page}: line {found.line} has a control character"
      OutsideLink(link) =>
        "{printf.replace_control_chars(link.name)}: this link leads out of its folder, "
          + "but you can name it on the command line"
    })
  }

  if pages.is_empty() { fail Failure.bad_input("there are no pages to join") }
  pages
}

fn read_decisions(source: cli.File?, pages: [Page]) -> Decisions {
  file = source else return Decisions(pages.size)
  Decisions.parse(io.read_text(file.path()), pages) catch e {
    fail Failure.bad_input(match e {
      io.Error(failure) => failure.unquoted()
      decisions.BadLine(bad) => "{file.text()}: line {bad.number}: {bad.refusal.message()}"
    })
  }
}

// Says why the results' folder has to stay as it is.
data InTheWay { message: Text }

fn is_plain_file(path: Path) -> Bool { io.stat_no_follow(path)?.kind == :file }

fn earlier_run_in(folder: Path) -> EarlierRun? {
  index: Path = "{folder}/{index_file}"
  if io.stat_no_follow(folder)?.kind != :folder or not is_plain_file(index) { return none }
  EarlierRun.of(io.read(index).utf8_lossy())
}

fn is_result(folder: Path, name: Str, earlier: EarlierRun) -> Bool {
  claim if succeeds and result { is_result_name(name) and is_plain_file returned true }

  path: Path = "{folder}/{name}"
  is_plain_file(path) and earlier.wrote(name, () => io.read(path).utf8_lossy())
}

// All that's in the folder goes when it's replaced, so none of it may be the user's.
fn check_replaceable(options: Options) {
  claim if succeeds {
    last io.list_names(options.out.path()) returned names
      and every name in names { is_result(_, name, _) returned true }
  }

  folder = options.out.path()
  var inputs: List<cli.File> = options.sources
  if options.decisions is some(file) { inputs.push(file) }
  for input in inputs {
    // A pipe, as from <(command), has no real path that this program may look at.
    is_inside = io.is_within(input.path(), folder) catch io.Error { reason: :denied, .. } { false }
    if is_inside {
      fail InTheWay { message: "{input.text()} is an input, so copy it out of the folder first" }
    }
  }

  earlier = earlier_run_in(folder)
  for name in io.list_names(folder) {
    if earlier is some(known) and is_result(folder, name, known) { continue }
    shown = printf.replace_control_chars("{options.out.text().trim_suffix("/")}/{name}")
    fail InTheWay { message: "{shown} isn't an earlier result, so move it out of the folder first" }
  }
}

// The folder appears whole or not at all. It takes the place of nothing but an empty one or, with
// --replace, one that only has an earlier run's results.
fn save(options: Options, files: [report.File]) {
  claim before file_trees.save_tree_with(_, saving, _) {
    if saving.replace_target { options.replace and last earlier_run_in(_) returned some(_) }
  }

  claim not (any file_trees.save_tree_with(_, saving, _) returned _ { saving.replace_target })
    or check_replaceable returned _

  folder = options.out.path()
  is_replacing = options.replace and earlier_run_in(folder) is not none
  saving = system.TreeOptions {
    max_total_bytes: system.no_limit,
    mode: 0o666,
    allow_empty_target: true,
    replace_target: is_replacing,
  }

  file_trees.save_tree_with(folder, saving, (edit tree) => {
    for file in files { tree.add_file(file.name, fill: add => add(file.text)) }

    // Other runs are locked out here, and it's the last chance before the folders are swapped.
    if is_replacing { check_replaceable(options) }
  })
}

// Returns what to add to the message that --out already exists.
fn advice(options: Options) -> Text {
  earlier = earlier_run_in(options.out.path()) catch _ { return "" }
  match (options.replace, earlier is not none) {
    (false, true) => ", and has earlier results. To replace them, add --replace"
    (true, false) => ", and isn't a folder with the {index_file} of an earlier run"
    else => ""
  }
}

fn run(options: Options) -> Report {
  claim before atlas.join(_, min_evidence, _) { min_evidence == options.min_evidence }
  claim before save(given, _) { given.replace == options.replace }

  // The pages are joined by the decisions that were read, and by no others.
  claim before atlas.join(_, _, written) {
    last read_decisions(_, _) returned read and written == read.written
  }

  // Each page that was read is joined, and stripping has moved none of its characters.
  claim before atlas.join(stripped, _, _) {
    last read_pages(_) returned read and printout.are_cut_from(stripped, read)
  }

  var pages = read_pages(options.sources)
  decided = read_decisions(options.decisions, pages)
  if options.margins is some(text) {
    sizes = Margins.parse(text) else panic("the option's type has checked it")
    for edit page in pages { margins.strip(edit page, sizes) }
  } else {
    margin_search.strip_repeated(edit pages, options.min_evidence, decided.joins)
  }

  results = Report.of(atlas.join(pages, options.min_evidence, decided.written))
  save(options, results.files) catch e {
    why = match e {
      error.Error(failure) => failure.operator_message()
        + if failure.code == "exists" { advice(options) } else { "" }
      io.Error(failure) => failure.unquoted()
      InTheWay(found) => found.message
    }

    fail Failure.not_saved("can't save the results: {why}")
  }

  results
}

fn report_error(exit_code: u8, message: Str) -> u8 {
  io.report(exit_code, "mapjoin: {system.unquoted_line(message)}")
}

fn main() -> u8 {
  claim file_trees.save_tree_with.calls.size <= 1

  // Once there's a report, the exit code says whether it was saved and whether it has problems.
  claim every Report.of(_) returned made {
    result
      == if not file_trees.save_tree_with returned _ {
        3
      } else if made.has_problems {
        1
      } else {
        0
      }
  }

  options = cli.read<Options>("mapjoin") catch e { return cli.report(e) }
  results = run(options) catch failure {
    return match failure {
      :bad_input(message) => report_error(2, message)
      :not_saved(message) => report_error(3, message)
    }
  }

  Console.print(results.summary)
  if results.has_problems { 1 } else { 0 }
}
