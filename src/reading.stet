// Reads the pages and the decisions. Whatever goes wrong here is bad input.
part of main

data OutsideLink { name: Text }

fn read_file(path: Path, name: Str) -> List<Page> {
  printout.parse_file(printf.replace_control_chars(name), io.read_text(path))
}

fn entry_at(folder: Path, below: Str) -> links.Entry {
  path = folder.inside(below) else panic("they're all plain names")
  stat = (io.stat_no_follow(path) catch _ { none }) else return :unreadable
  if stat.kind is not :link { return :plain }
  :link(system.decode_file_name(file_details.link_target(path)))
}

fn destination_of(source: cli.File, entry: io.Entry) -> links.Destination {
  if entry.stat.kind is not :link { return :inside }
  folder = source.path()
  links.destination_of(
    entry.name,
    source.text(),
    () => io.real_path(folder),
    below => entry_at(folder, below),
  )
}

fn read_source(source: cli.File) -> List<Page> {
  path = source.path()
  if io.stat(path)?.kind != :folder { return read_file(path, source.text()) }

  var pages = List<Page>()
  for entry in io.list(path) {
    if entry.name.starts_with(".") or entry.stat.kind is :folder { continue }
    name = "{source.text().trim_suffix("/")}/{entry.name}"
    place = destination_of(source, entry)
    if place is :outside { fail OutsideLink { name } }
    found = read_file("{path}/{entry.name}", name) catch io.Error(failure) {
      if failure.reason is :denied and place is :unknown { fail OutsideLink { name } }
      fail failure
    }

    pages.append(found)
  }

  pages
}

fn read_pages(sources: Sources) -> List<Page> {
  pages = sources.flat_map(source => read_source(source)) catch e {
    fail Failure.bad_input(match e {
      io.Error(failure) => failure.unquoted()
      printout.ControlCharacter(found) => "{found.page}: line {found.line} has a control character"
      OutsideLink(link) =>
        "{printf.replace_control_chars(link.name)}: this link leads out of its folder, "
          + "but you can name it on the command line"
    })
  }

  if pages.is_empty() { fail Failure.bad_input("there are no pages to join") }
  pages
}

fn read_decisions(source: cli.File?, pages: [Page]) -> Decisions {
  file = source else return Decisions(pages.size)
  Decisions.parse(io.read_text(file.path()), pages) catch e {
    fail Failure.bad_input(match e {
      io.Error(failure) => failure.unquoted()
      decisions.BadLine(bad) => "{file.text()}: line {bad.number}: {bad.refusal.message()}"
    })
  }
}
