// Works out whether a link leads out of its folder. The runtime refuses one that does, but it
// prints advice for programmers as it does. So this goes by where each link on the way points, and
// follows none.

const max_links = 40  // The system takes a longer chain for a loop.

pub type Entry = link(target: Text) | plain | unreadable
pub type Destination = inside | outside | unknown

fn names_in(path: Str) -> List<Text> {
  path.split('/').filter(name => name is not "" | ".").map(name => "{name}")
}

// `folder` is the folder's path as the user gave it, and `real_path` returns the one without links.
// `entry_at` gets a path below it. A link that's broken inside the folder is left to the read.
pub fn destination_of<E>(
  link: Str,
  folder: Str,
  real_path: fn() -> Text fails E,
  entry_at: fn(Str) -> Entry fails E,
) -> Destination {
  var reached = List<Text>(), ahead = names_in(link), links = 0
  while not ahead.is_empty() and links <= max_links {
    name = ahead.remove(0)
    if name == ".." {
      if reached.pop() is none { return :outside }
      continue
    }

    reached.push(name)
    target = match entry_at(reached.join("/")) {
      :link(text) => text
      :plain => continue
      :unreadable => break
    }

    _ = reached.pop()
    links += 1
    ahead = names_in(target) + ahead
    if target.starts_with("/") {
      top = names_in(real_path())
      if ahead.first_items(top.size) != top {
        // If the folder was named through a link, this may be its other path, which can't be read.
        may_be_alias = names_in(folder).last() is some(last) and ahead.has(last)
        return if may_be_alias { :unknown } else { :outside }
      }

      ahead.remove_range(0, top.size)
      reached.clear()
    }
  }

  :inside
}
