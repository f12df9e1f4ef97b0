// The style sheets agree with each other, and with the camera, about the sizes of windows.
import ./picture/camera { upright_ratio }

const main_sheet: Str = embed "../style.css"
const files = embed "../src/"

// Each size that style.css lists, as a sheet has to write it.
fn listed_sizes() -> List<Text> {
  list = main_sheet.cut_text("matches this list.").1 else panic("style.css has the list")
  list.cut_text("*/").0.lines().filter_map(line => {
    (name, rest) = line.cut('(')
    "/* {name.trim()} */ ({(try rest).cut(')').0})"
  })
}

// The conditions of a sheet's media queries.
fn queries_in(sheet: Str) -> List<Text> {
  sheet.split_text("@media").list()[1..].map(rest => Text(rest.cut('{').0))
}

fn all_queries() -> List<Text> {
  sheets = files.filter(((name, _)) => name.ends_with(".css"))
  queries_in(main_sheet) + sheets.flat_map(((_, bytes)) => queries_in(bytes.utf8_lossy()))
}

fn has_an_unlisted_size(take query: Text) -> Bool {
  for size in listed_sizes() { query = query.replace(size, "") }
  query.bytes.any(byte => byte.is_digit())
}

test "every size that a sheet asks about is listed in style.css, under the same name" {
  expect all_queries().filter(query => has_an_unlisted_size(query)) == []
}

test "every size that's listed is used" {
  expect listed_sizes().filter(size => not all_queries().any(query => query.contains(size))) == []
}

test "the sheets take a window for upright at the same shape as the camera does" {
  expect listed_sizes().has("/* upright */ (max-aspect-ratio: 20 / 23)")
  expect upright_ratio == 23.0 / 20.0
}
