// Reads the log of the backup's runs, which has a line for each run that finished:
//
//     2027-01-03T22:00:00+01:00 full
//     2027-01-04T22:00:00+01:00
//     2027-01-05T09:30:00+01:00 copied ./bench-2/lot-7/
//     2027-01-05T22:00:00+01:00 incremental list tuesday.txt
import system
import zone
import ./tree_paths

pub type Kind =
  | full
  | incremental
  | recopy(folder: Text)  // one folder was copied again, whatever its files' dates
  | extra                 // some files were copied again, which its list names

// A time with no fraction stands for the whole of its last written unit, when it's compared with a
// trip's span.
pub table Precision | unit: Duration {
  exact             | 0s
  second            | 1s
  minute            | 1m
  hour              | 1h
}

// `list` is the name of the list of what the run really copied.
pub data Entry { started: Moment, kind: Kind, list: Text? = none, precision: Precision = :exact }

pub table Problem | message: Str {
  bad_time        | "expected a time with its offset, such as 2027-01-04T22:00:00+01:00"
  in_future       | "this run starts in the future, so its time or this machine's clock is wrong"
  bad_kind        | "expected `full`, `incremental` or `copied FOLDER` after the time, or `full`, `incremental` or `extra` and then `list NAME`"
  bad_folder      | "expected a folder relative to the top of the tree, with no `..`"
  cut_short       | "this line has no newline at its end, so it may have been cut short"
}

pub data BadLine { number: Int, problem: Problem }

fn parse_kind(text: Str) -> Kind {
  if text == "full" { return :full }
  if text == "" or text == "incremental" { return :incremental }
  folder = text.strip_prefix("copied ") else fail Problem.bad_kind
  :recopy(tree_paths.parse_folder(folder.trim()) else fail Problem.bad_folder)
}

// Reads `KIND list NAME`.
fn parse_listed(text: Str) -> (Kind, Str)? {
  (word, rest) = text.cut(' ')
  kind: Kind = match word {
    "full" => :full
    "incremental" => :incremental
    "extra" => :extra
    else => return none
  }

  name = try (try rest).trim().strip_prefix("list ")
  (kind, name.trim())
}

const separators = ascii_set("Tt")
const clock_chars = ascii_set("0123456789:.,")

// `time` is in ISO 8601, where the time of day comes between a T and the offset.
fn precision_of(time: Str) -> Precision {
  separator = time.find_in(separators) else fail Problem.bad_time
  clock = time.bytes[separator + 1..]
  match clock[..clock.skip(0, clock_chars)].count(byte => byte.is_digit()) {
    2 => :hour
    4 => :minute
    6 => :second
    else => :exact
  }
}

fn parse_entry(line: Str, now: Moment) -> Entry {
  (time, rest) = line.cut(' ')
  started = zone.parse_iso8601(time)?.moment() else fail Problem.bad_time
  if started > now { fail Problem.in_future }
  (precision, words) = (precision_of(time), (rest else "").trim())
  if parse_listed(words) is some((kind, name)) {
    return Entry { started, kind, list: name, precision }
  }

  Entry { started, kind: parse_kind(words), precision }
}

pub fn parse(contents: [u8], now: Moment) -> List<Entry> {
  // No run is in the future, and what's copied again is always a whole folder.
  claim if succeeds {
    every entry in result { entry.started <= now }
  }

  claim if succeeds {
    every entry in result {
      if entry.kind is :recopy(folder) { tree_paths.is_folder(folder) }
    }
  }

  text = system.decode_file_name(contents)  // A folder's name needn't be UTF-8.
  lines = text.lines()
  var entries = List<Entry>()
  for index, untrimmed in lines {
    line = untrimmed.trim()
    if line.is_empty() or line.starts_with("#") { continue }
    entry = parse_entry(line, now) catch problem { fail BadLine { number: index + 1, problem } }
    entries.push(entry)
  }

  // What's left of `copied ./a/b/` may read as a copy of ./a/, or of the whole tree.
  if not text.is_empty() and not text.ends_with("\n") {
    fail BadLine { number: lines.size, problem: :cut_short }
  }

  entries
}
