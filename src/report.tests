import ./run_log
import ./site { Site }

test "a report with every section" {
  var site = Site(["./lot-7/a", "./limits/b", "./limits/c", "./safe"])
  site.tree.move("./lot-7/", "./shipped/lot-7/")
  site.tree.write("./limits/b", age: 240h)
  site.tree.chmod("./limits/c")
  for n in 1..=3 { site.tree.write("./bench-2/{n}", age: 26h) }
  site.tree.write("./bench-3/d", age: -48h)

  (survey, found) = site.survey_and_assess(locked: "./private/")
  folders = proposal.propose(survey.files, found.at_risk.map(risk => risk.file.path), 10)
  expect write("/tree", survey, site.backup(), found, folders) == """
    Survey of /tree at 2027-01-15 08:15:00 (all times are UTC)
    The last backup ran at 2027-01-15 08:06:00, and the last full one at 2027-01-15 08:06:00.
    After tonight's run, 6 of 8 files will be at risk: 4 missing, 1 outdated, 1 in doubt. THE SURVEY IS INCOMPLETE.

    Moved or renamed (1):
      missing   ./shipped/lot-7/a  (folder ./lot-7/ became ./shipped/lot-7/)

    Arrived with an old date (1):
      outdated  ./limits/b  (dated 2027-01-05 08:09:00, arrived 2027-01-15 08:09:00; the copy is dated 2027-01-15 08:02:00)

    Dated by a bad clock (3):
      missing   ./bench-2/1  (dated 2027-01-14 06:11:00 by a clock 1d 2h slow)
      missing   ./bench-2/2  (dated 2027-01-14 06:12:00 by a clock 1d 2h slow)
      missing   ./bench-2/3  (dated 2027-01-14 06:13:00 by a clock 1d 2h slow)

    Can't be confirmed (1):
      in doubt  ./limits/c  (same size and date as its copy, but touched or moved as late as 2027-01-15 08:10:00)

    Dated in the future, so copied over and over (1):
      ./bench-3/d  (until 2027-01-17 08:14:00)

    Couldn't be read, so not checked (1):
      ./private  (locked)

    Folders to copy again (3):
      ./bench-2/  (3 files, 3.0 kB, 3 at risk)
      ./limits/  (2 files, 2.0 kB, 2 at risk)
      ./shipped/lot-7/  (1 file, 1.0 kB, 1 at risk)\n
    """
}

test "files that were left out come first, each with its usual word" {
  var site = Site(["./a/moved", "./b/moved", "./rewritten"])
  site.run_listed(:extra, ["./listed"])
  for path in ["./listed", "./new", "./rewritten"] { site.tree.write(path) }
  _ = site.survey()
  site.tree.move("./new", "./renamed")
  site.tree.move("./a/", "./c/")
  site.run_listed(:incremental, [])

  (survey, found) = site.survey_and_assess()
  expect write("/tree", survey, site.backup(), found, []).lines()[2..].join("\n") == """
    After tonight's run, 4 of 5 files will be at risk: 2 missing, 1 in doubt, 1 outdated.

    Left out by a run (3):
      in doubt  ./listed  (not in the list of the run at 2027-01-15 08:15:00)
      missing   ./renamed  (not in the list of the run at 2027-01-15 08:15:00)
      outdated  ./rewritten  (not in the list of the run at 2027-01-15 08:15:00; the copy is dated 2027-01-15 08:03:00)

    Moved or renamed (1):
      missing   ./c/moved  (folder ./a/ became ./c/)
    """
}

test "a name can't forge a line, and odd names stay distinct" {
  expect printable("./Prüfung 1\n\\") == `./Prüfung 1\x0a\x5c`
  expect printable(system.decode_file_name([0x41, 0xfc])) == `A\xfc`
}

// Proposes a folder for a file under this name, and logs the line that's printed as a copy.
fn expect_round_trip(name: [u8]) {
  folders = proposal.propose([], ["./a/{system.decode_file_name(name)}/x"], 10)
  log = concat(["1970-01-01T00:00:00Z copied ", folder_list(folders)])
  expect run_log.parse(log, Moment.epoch()).map(entry => entry.kind) == [:recopy(folders[0].path)]
}

test "a proposed folder reads back from the run log, whatever its name" (name: List<u8>) {
  is_a_name = not name.has('/') and name.utf8() is not some("" | "." | "..")
  if is_a_name { expect_round_trip(name) }
}

test "so does one whose name looks like part of the log" {
  expect_round_trip(each(" b ", "b\r", "#", "b\n1970-01-01T00:00:00Z full", "\u{10fefc}").bytes)
}

test "the files at risk are printed with their exact bytes, in byte order" {
  latin = system.decode_file_name([0xb5])
  expect file_list(["./ü", "./{latin}", "./a/b", "./a.b\n", "./a"])
    == concat(["./a\0./a.b\n\0./a/b\0./", [0xb5], "\0./ü\0"])
  expect file_list([]).is_empty()
}

expect span(599.9s) == "10m 0s"
expect span(3h + 5m) == "3h 5m"
expect size(i128(Int.max_value()) * 2) == "18446744073709551614 B"
