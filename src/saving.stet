// Saves the results, and checks first that the folder has nothing of the user's.
part of main

// Says why the results' folder has to stay as it is.
data InTheWay { message: Text }

fn is_plain_file(path: Path) -> Bool { io.stat_no_follow(path)?.kind == :file }

fn earlier_run_in(folder: Path) -> EarlierRun? {
  index: Path = "{folder}/{index_file}"
  if io.stat_no_follow(folder)?.kind != :folder or not is_plain_file(index) { return none }
  EarlierRun.of(io.read(index).utf8_lossy())
}

fn is_result(folder: Path, name: Str, earlier: EarlierRun) -> Bool {
  claim if succeeds and result { is_result_name(name) and is_plain_file returned true }

  path: Path = "{folder}/{name}"
  is_plain_file(path) and earlier.wrote(name, () => io.read(path).utf8_lossy())
}

// All that's in the folder goes when it's replaced, so none of it may be the user's.
fn check_replaceable(options: Options) {
  claim if succeeds {
    last io.list_names(options.out.path()) returned names
      and every name in names { is_result(_, name, _) returned true }
  }

  folder = options.out.path()
  var inputs: List<cli.File> = options.sources
  if options.decisions is some(file) { inputs.push(file) }
  for input in inputs {
    // A pipe, as from <(command), has no real path that this program may look at.
    is_inside = io.is_within(input.path(), folder) catch io.Error { reason: :denied, .. } { false }
    if is_inside {
      fail InTheWay { message: "{input.text()} is an input, so copy it out of the folder first" }
    }
  }

  earlier = earlier_run_in(folder)
  for name in io.list_names(folder) {
    if earlier is some(known) and is_result(folder, name, known) { continue }
    shown = printf.replace_control_chars("{options.out.text().trim_suffix("/")}/{name}")
    fail InTheWay { message: "{shown} isn't an earlier result, so move it out of the folder first" }
  }
}

// The folder appears whole or not at all. It takes the place of nothing but an empty one or, with
// --replace, one that only has an earlier run's results.
fn save(options: Options, files: [report.File]) {
  claim before file_trees.save_tree_with(_, saving, _) {
    if saving.replace_target { options.replace and last earlier_run_in(_) returned some(_) }
  }

  claim not (any file_trees.save_tree_with(_, saving, _) returned _ { saving.replace_target })
    or check_replaceable returned _

  folder = options.out.path()
  is_replacing = options.replace and earlier_run_in(folder) is not none
  saving = system.TreeOptions {
    max_total_bytes: system.no_limit,
    mode: 0o666,
    allow_empty_target: true,
    replace_target: is_replacing,
  }

  file_trees.save_tree_with(folder, saving, (edit tree) => {
    for file in files { tree.add_file(file.name, fill: add => add(file.text)) }

    // Other runs are locked out here, and it's the last chance before the folders are swapped.
    if is_replacing { check_replaceable(options) }
  })
}

// Returns what to add to the message that --out already exists.
fn advice(options: Options) -> Text {
  earlier = earlier_run_in(options.out.path()) catch _ { return "" }
  match (options.replace, earlier is not none) {
    (false, true) => ", and has earlier results. To replace them, add --replace"
    (true, false) => ", and isn't a folder with the {index_file} of an earlier run"
    else => ""
  }
}

fn save_results(options: Options, files: [report.File]) {
  save(options, files) catch e {
    why = match e {
      error.Error(failure) => failure.operator_message()
        + if failure.code == "exists" { advice(options) } else { "" }
      io.Error(failure) => failure.unquoted()
      InTheWay(found) => found.message
    }

    fail Failure.not_saved("can't save the results: {why}")
  }
}
