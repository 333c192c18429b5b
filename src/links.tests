// The folder /data/pages is named as "alias". It has the page old/west, a link old/top back to the
// folder, and a link to `target`.
fn destination_with(target: Str) -> Destination {
  destination_of(
    "link",
    "alias",
    () => "/data/pages",
    path => match path {
      "link" => :link(target)
      "old/top" => :link("..")
      "old" | "old/west" => :plain
      else => :unreadable
    },
  )
}

test destination_with {
  "./old//west"          => :inside
  "old/top/old/west"     => :inside
  "/data/pages/old/west" => :inside
  "nothing"              => :inside
  "link"                 => :inside
  "../pages/old/west"    => :outside
  "old/top/../east"      => :outside
  "/data/east"           => :outside
  "/data/pages/../east"  => :outside
  "/data/alias/old/west" => :unknown
}
