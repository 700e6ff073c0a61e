const now = Moment.from_seconds(86_400)

test "reads each kind of run, and skips comments and blank lines" {
  log = """
    # nightly
    1970-01-01T01:00:10+01:00 full\r

    1970-01-01T00:00:20,500000000+00:00
    1970-01-01T00:00:30Z  incremental
    1970-01-01T00:00:40Z copied bench 2/lot-7\n
    """
  expect parse(log, now) == [
    Entry { started: Moment.from_seconds(10), kind: :full, precision: :second },
    Entry { started: Moment.from_ms(20_500), kind: :incremental },
    Entry { started: Moment.from_seconds(30), kind: :incremental, precision: :second },
    Entry {
      started: Moment.from_seconds(40),
      kind: :recopy("./bench 2/lot-7/"),
      precision: :second,
    },
  ]
}

test "a time is as precise as its last written unit, however it's spelled" {
  (clock, precision) = each(
    ("10", Precision.hour),
    ("10:00", Precision.minute),
    ("10:00:00", Precision.second),
    ("10:00:00.0", Precision.exact),
    ("10:00:00,000000000", Precision.exact),
  )
  extended = "{each("1970-01-01", "1970-W01-4", "1970-001")}{each("T", "t")}{clock}"
  time = each(extended, extended.replace("-", "").replace(":", ""))
  offset = each("Z", "+01", "-01:00", "+0100", "+01:00[Etc/GMT-1]")
  expect parse("{time}{offset} full\n", now)[0].precision == precision
}

test "a list's name is the rest of its line" {
  (word, kind) = each(("full", Kind.full), ("incremental", Kind.incremental), ("extra", Kind.extra))
  name = each("a.txt", "by  hand", "list full", "a/b")
  expect parse("1970-01-01T00:00:00Z {word} list {name}\r\n", now)
    == [Entry { started: Moment.epoch(), kind, list: name, precision: :second }]
}

test "an extra run needs a list, and a list needs a name and a kind of run" {
  words = each("extra", "extra list", "full list ", "list a", "full lists a")
  expect parse("1970-01-01T00:00:00Z {words}\n", now) fails BadLine { problem: :bad_kind, .. }
  expect parse("1970-01-01T00:00:00Z copied list a\n", now)[0].kind == :recopy("./list a/")
}

test "names the line that's wrong" {
  expect parse("\nyesterday", now) fails BadLine { number: 2, problem: :bad_time }
  expect parse("1970-01-01T00:00:10", now) fails BadLine { number: 1, problem: :bad_time }
  expect parse("1970-01-02T00:00:01Z", now) fails BadLine { number: 1, problem: :in_future }
  expect parse("1970-01-01T00:00:10Z failed", now) fails BadLine { number: 1, problem: :bad_kind }
  expect parse("1970-01-01T00:00:10Z copied ", now) fails BadLine { number: 1, problem: :bad_kind }
  expect parse("1970-01-01T00:00:10Z copied /a", now) fails BadLine { problem: :bad_folder, .. }
}

test "wherever a log is cut, it gives just the runs on its whole lines, or is refused" {
  log = """
    1970-01-01T00:00:10+00:00 full
    # recopies
    1970-01-01T00:00:20Z copied ./lots/7/
    1970-01-01T00:00:30Z incremental\n
    """
  kept = log[..each(0..=log.size)]
  if kept.is_empty() or kept.ends_with("\n") {
    runs = kept.lines().count(line => line.starts_with("1970"))
    expect parse(kept, now) == parse(log, now)[..runs]
  } else {
    expect parse(kept, now) fails BadLine { .. }
  }
}
