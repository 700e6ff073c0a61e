fn paths_in(contents: [u8]) -> List<Text> { parse(contents).keys() }

test "a path needn't begin with ./, and blanks and repeats are harmless" {
  expect paths_in("./\n./a/\n./a/x\n\na/x\nb/gone..sor\n")
    == ["./", "./a/", "./a/x", "./b/gone..sor"]
  expect paths_in(each("", "\n", "\0\0")).is_empty()
}

test "entries are taken byte for byte" {
  expect paths_in(" a \nb\r\n#c\nd//e\n././f\ng\\n\n")
    == ["./ a ", "./b\r", "./#c", "./d//e", "././f", "./g\\n"]
  expect paths_in([0xfc, '\n']) == ["./{system.decode_file_name([0xfc])}"]
}

test "one NUL makes a newline part of a name" {
  expect paths_in("a\nb\0c\n\0") == ["./a\nb", "./c\n"]
  expect paths_in("a\n/b\n..\0") == ["./a\n/b\n.."]
}

test "an unended entry, an absolute path and a step up are refused" {
  expect parse(each("a", "a\nb", "a\0b", "a\0b\n", "a\0\n")) fails :cut_short
  expect parse(each("/\n", "a\n/b\n", "a\0/b\0")) fails :absolute_path
  expect parse(each("..\n", "../a\n", "./a/../b\n", "a/..\0", "a/../\n")) fails :step_up
}
