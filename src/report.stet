// Words the findings for a person.
import printf
import system
import zone
import ./backup { Backup }
import ./causes { Cause, Evidence }
import ./findings { Findings, Risk }
import ./proposal
import ./survey { File, Survey, Unread }
import ./tree_paths { FilePath }

// Writes as \xNN each byte of a name that isn't UTF-8, or that could disturb the terminal.
fn printable(path: Str) -> Text {
  var text = ""
  for c in path.chars {
    is_escaped_byte = Int(c) >= 0x10_fe00
    if c == '\\' or is_escaped_byte or c.is_unsafe_to_print() {
      for byte in system.raw_name_bytes("{c}") { text.add("\\x{Int(byte).hex(2)}") }
    } else {
      text.push_char(c)
    }
  }

  text
}

fn date(moment: Moment) -> Text { zone.format("%Y-%m-%d %H:%M:%S", moment) }

fn span(duration: Duration) -> Text {
  seconds = (duration + 500ms).seconds()
  (minutes, hours) = (seconds / 60, seconds / 3600)
  if hours >= 24 { return "{hours / 24}d {hours % 24}h" }
  if hours > 0 { "{hours}h {minutes % 60}m" } else { "{minutes}m {seconds % 60}s" }
}

// Sparse files can add up to more than an Int holds.
fn size(bytes: i128) -> Text {
  if Int.of(bytes) is some(small) { printf.format_size(small, :decimal) } else { "{bytes} B" }
}

fn files(count: Int) -> Text { count.with_noun("file", "files") }

fn status_of(risk: Risk) -> Str {
  if risk.evidence.may_have_copy() or risk.holding is :unknown { return "in doubt" }
  if risk.holding is :nothing { "missing" } else { "outdated" }
}

fn dated(file: File) -> Text { "dated {date(file.version.modified)}" }

fn reason(file: File, evidence: Evidence) -> Text {
  match evidence {
    :left_out(started, _) => "not in the list of the run at {date(started)}"
    :folder_moved(from, to) => "folder {printable(from)} became {printable(to)}"
    :file_moved(from) => "was {printable(from)}"
    :folder_brought_in(folder) => "{dated(file)}, came in with {printable(folder)}"
    :arrived_old(at) => "{dated(file)}, arrived {date(at)}"
    :slow_clock(lag) => "{dated(file)} by a clock {span(lag)} slow"
    :unset_clock => "{dated(file)} by a clock that was never set"
    :slow_disk_clock => "{dated(file)}, and stamped by the disk before a survey that didn't find it"
    :touched(at) => "same size and date as its copy, but touched or moved as late as {date(at)}"
    :folder_unseen(folder, at) =>
      "{printable(folder)} may have been moved here as late as {date(at)}"
  }
}

fn risk_line(risk: Risk) -> Text {
  why = reason(risk.file, risk.evidence)
  var line = "{status_of(risk).pad_end(8)}  {printable(risk.file.path)}  ({why}"
  if risk.holding is :earlier(modified) { line.add("; the copy is dated {date(modified)}") }
  line + ")"
}

fn future_line(file: File) -> Text {
  "{printable(file.path)}  (until {date(file.version.modified)})"
}

fn unread_line(unread: Unread) -> Text { "{printable(unread.path)}  ({unread.reason})" }

fn folder_line(folder: proposal.Folder) -> Text {
  "{printable(folder.path)}  ({files(folder.files)}, {size(folder.bytes)}, {folder.at_risk.with_commas()} at risk)"
}

// Adds nothing if there are no lines.
fn add_section(edit report: Text, title: Str, lines: [Text]) {
  claim report.starts_with(old report)
  claim every line in lines { report.contains(line) }

  if lines.is_empty() { return }
  report.add("\n{title} ({lines.size.with_commas()}):\n")
  for line in lines { report.add("  {line}\n") }
}

pub fn verdict(survey: Survey, at_risk: [Risk]) -> Text {
  var text = "After tonight's run, {at_risk.size.with_commas()} of {files(survey.files.size)} will be at risk"
  var counts = Map<Text, Int>()
  for risk in at_risk { counts.increment(status_of(risk)) }
  if not counts.is_empty() {
    text.add(": " + counts.map((word, count) => "{count.with_commas()} {word}").join(", "))
  }

  text + if survey.unread.is_empty() { "." } else { ". THE SURVEY IS INCOMPLETE." }
}

pub fn write(
  root: Str,
  survey: Survey,
  backup: Backup,
  found: Findings,
  folders: [proposal.Folder],
) -> Text {
  // Nothing that was found is left out.
  claim every risk in found.at_risk { result.contains(risk_line(risk)) }
  claim every file in found.future { result.contains(future_line(file)) }
  claim every unread in survey.unread { result.contains(unread_line(unread)) }
  claim every folder in folders { result.contains(folder_line(folder)) }

  // The verdict is one of its lines.
  claim result.contains("\n{verdict(survey, found.at_risk)}\n")

  var report = """
    Survey of {printable(root)} at {date(survey.started)} (all times are UTC)
    The last backup ran at {date(backup.cutoff)}, and the last full one at {date(backup.full_run)}.
    {verdict(survey, found.at_risk)}\n
    """
  for cause in Cause.all {
    risks = found.at_risk.filter(risk => risk.evidence.cause() == cause)
    add_section(edit report, cause.title, risks.map(risk_line))
  }

  add_section(
    edit report,
    "Dated in the future, so copied over and over",
    found.future.map(future_line),
  )
  add_section(edit report, "Couldn't be read, so not checked", survey.unread.map(unread_line))
  add_section(edit report, "Folders to copy again", folders.map(folder_line))
  report
}

// A line for each folder, with the exact bytes of its name, for another program to read.
pub fn folder_list(folders: [proposal.Folder]) -> List<u8> {
  folders.flat_map(folder => system.raw_name_bytes("{folder.path}\n"))
}

// Each path's exact bytes and a NUL, in byte order. Text sorts otherwise if a name isn't UTF-8.
pub fn file_list(paths: [FilePath]) -> List<u8> {
  claim any names: List<List<u8>> {
    is_permutation(names, paths.map(path => system.raw_name_bytes(path)))
      and names.is_sorted()
      and result == names.flat_map(name => name + [0])
  }

  names = paths.map(path => system.raw_name_bytes(path)).sorted()
  names.flat_map(name => name + [0])
}
