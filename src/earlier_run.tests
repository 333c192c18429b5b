import printf
import ./atlas
import ./printout
import ./report { Report }
import ./survey { page_of }

// As it was written before there was a --replace. Don't bring it up to date with a new format.
const old_index = """
  Pages
  page                  file            line  column  height  width  from line  from column
  pages/s3              map.txt            1       1      13     40          3            2
  pages/s2              map.txt           10       1      13     40          3            2
  a separate-7.txt 1 1  separate-1.txt     1       1      13     40          3            2

  Joins
  from      to        down  right  evidence
  pages/s3  pages/s2     9      0         8

  Stripped margins
  top     pages/s3  separate-8.txt 1 1 13 40 3 2

  """

const suggestion = "# evidence 5: separate-1.txt and map.txt\njoin a 12 15 b 3 15\n"

fn is_result(name: Str, text: Str = "") -> Bool {
  earlier = EarlierRun.of(old_index) else panic("it's an index")
  earlier.wrote(name, () => "{text}")
}

test "an earlier run wrote the files that its index names, and no others" {
  expect is_result(each("map.txt", "separate-1.txt", "index.txt", "problems.txt"))
  for name in ["separate-2.txt", "separate-7.txt", "separate-8.txt", "separate-01.txt"] {
    expect not is_result(name)
  }

  for name in ["notes", "Map.txt", "map.txt.bak", ".map.txt.swp", "pages", "file"] {
    expect not is_result(name, suggestion)
  }
}

test "suggestions that the user has added to are the user's" {
  expect is_result("suggestions.txt", suggestion.repeat(each(1, 3)))
  for own in ["alone c\n", "join a 1 1 c 1 1\n", "# ask Jo\n", "# mine\njoin a 1 1 c 1 1\n"] {
    for text in ["{own}", "{suggestion}{own}", "{own}{suggestion}", ""] {
      expect not is_result("suggestions.txt", text)
    }
  }
}

test "someone else's index.txt shows no earlier run" {
  for text in [
    "",
    "Pages\n",
    "Pages\nnorth map.txt 1 1 1 1 1 1\nsouth map.txt 1 1 1 1 1 1\n",
    old_index.replace("Pages", "My pages"),
    old_index.replace("separate-1.txt", "notes.txt"),
    old_index.replace("\n\nJoins", "\nask Jo\n\nJoins"),
    old_index.lines()[..2].join("\n"),
  ] {
    expect EarlierRun.of(text) is none
  }
}

test "every file of a report is known again, whatever the pages are called" (
  names: (Text, List<Text>),
  seed: u16,
  min_evidence: u8,
) {
  var pages = survey.printed_map(seed, 2, 2).1
  pages[0].name = printf.replace_control_chars(names.0)  // As main names a page.
  for name in names.1.first_items(12) { pages.append(printout.parse_file(name, "")) }

  files = Report.of(atlas.join(pages, 4 + Int(min_evidence))).files
  index = files.first_where(file => file.name == "index.txt") else panic("there's always one")
  earlier = EarlierRun.of(index.text) else panic("the index wasn't recognized")
  for file in files { expect earlier.wrote(file.name, () => file.text) }
}
