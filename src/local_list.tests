fn parse_paths(text: Str) -> List<Text> { paths_of(parse(text)) }

test "local.txt has comments, and refuses a line that could never match" {
  expect parse_paths("# ours\r\n\n etc/store.conf \ndata/\n") == ["etc/store.conf", "data"]
  expect parse_paths(each("/etc", "./a", "a//b", "../a", "*.db", "/")) fails Problem { .. }
}
