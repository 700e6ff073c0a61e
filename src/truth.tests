// Plays generated histories against a backup that really copies, and compares the findings with
// what its restore would get wrong.
import random
import zone
import ./findings { Risk }
import ./proposal
import ./run_log { Entry, Kind }
import ./site { Site }
import ./tree_paths { parent, top }
import ./world { World }

const folders: List<Text> = ["./a/", "./ab/", "./a/c/", "./ab/c/", "outside/a/"]
const ages: List<Duration> = [0s, 0s, 3m, 900h, -5m]
const far_future = Moment.from_seconds(4_070_908_800)

fn any_folder(edit rng: random.Rng) -> Text { folders[rng.below(folders.size)] }

fn any_file(edit rng: random.Rng) -> Text { "{any_folder(edit rng)}{rng.below(2)}" }

// Whether a folder is back where a survey last saw it, and the step to `next` changes its entries.
// That overwrites the only trace of its trip.
fn hides_a_return(site: Site, next: World) -> Bool {
  site.history.folders.any((path, seen) => {
    node = site.tree.nodes.get(path) else return false
    is_back =
      seen.gone_by is none and node.inode == seen.id.inode and node.named > seen.stamps.changed
    is_back and next.nodes.get(path)?.modified != node.modified
  })
}

// Makes a run with a list, which fails on some files that it should copy, and takes some others.
fn run_unreliably(edit site: Site, edit rng: random.Rng) {
  kind: Kind = match rng.below(4) {
    0 => :full
    1 => :extra
    else => :incremental
  }

  copied = site.files().filter(path => rng.below(4) < if site.is_due(kind, path) { 3 } else { 1 })
  site.run_listed(kind, copied)
}

// If `is_watched`, there's a survey just before each run.
fn act(edit site: Site, edit rng: random.Rng, is_watched: Bool) {
  (file, folder) = (any_file(edit rng), any_folder(edit rng))
  match rng.below(16) {
    0..=4 => site.tree.write(file, age: ages[rng.below(ages.size)])
    5 => if site.tree.nodes.get(file) is some(node) { site.tree.write_dated(file, node.modified) }
    6 => site.tree.chmod(if rng.below(2) == 0 { file } else { folder })
    7 => site.tree.remove(if rng.below(2) == 0 { file } else { folder })
    8 => site.tree.move(file, any_file(edit rng))
    9..=10 => site.tree.move(folder, any_folder(edit rng))
    11 => _ = site.survey(locked: if rng.below(4) == 0 { folder } else { none })
    else => {
      if is_watched { _ = site.survey() }
      if site.keeps_lists and rng.below(3) > 0 { return run_unreliably(edit site, edit rng) }
      match rng.below(5) {
        0 => site.run_full()
        1 => site.recopy(folder)
        else => site.run_incremental()
      }
    }
  }
}

// Acts as above, but surveys first if the step would hide that a folder has been away.
fn act_in_sight(edit site: Site, edit rng: random.Rng, is_watched: Bool) {
  var trial = copy site, same_rng = copy rng
  act(edit trial, edit same_rng, is_watched)
  if not is_watched and hides_a_return(site, trial.tree) { _ = site.survey() }
  act(edit site, edit rng, is_watched)
}

// Surveys a copy of the site, so that checking adds nothing to what the program knows.
fn risks_of(take site: Site) -> List<Risk> {
  (_, found) = site.survey_and_assess()
  found.at_risk
}

// Calls `check` after each step. The tree has a past from before the first survey.
fn play(seed: u32, is_watched: Bool, check: fn(Site)) {
  var rng = random.new(seed), site = Site { tree: World(), keeps_lists: each(false, true) }
  for _ in 0..4 { site.tree.write(any_file(edit rng)) }
  if is_watched { _ = site.survey() }
  site.run_full()
  for _ in 0..40 {
    act_in_sight(edit site, edit rng, is_watched)
    check(site)
  }
}

test "every file that a restore would get wrong is found, however seldom surveys run" (seed: u32) {
  play(seed, is_watched: false, site => {
    found = risks_of(site).map(risk => risk.file.path)
    for path in site.truly_missed() { expect found.has(path) }
  })
}

test "so is every file of a folder that has been away, whatever happened meanwhile" (seed: u32) {
  var rng = random.new(seed), site = Site(["./a/0", "./a/c/0"])
  site.keeps_lists = each(false, true)
  _ = site.survey()
  site.tree.move("./a/", "./ab/")
  for _ in 0..6 { act_in_sight(edit site, edit rng, is_watched: false) }
  site.tree.move("./ab/", "./a/")
  found = risks_of(site).map(risk => risk.file.path)
  for path in site.truly_missed() { expect found.has(path) }
}

test "with a survey before each run, what's called missing or outdated really is" (seed: u32) {
  play(seed, is_watched: true, site => {
    (risks, missed) = (risks_of(site), site.truly_missed())
    for path in missed { expect risks.any(risk => risk.file.path == path) }
    for risk in risks {
      expect (risk.holding is :nothing) == not site.copies.has(risk.file.path)
      expect risk.holding is :lookalike
        or missed.has(risk.file.path)
        or site.is_failing(risk.file.path)
    }
  })
}

test "copying the proposed folders mends the restore, and clears the report" (seed: u32) {
  play(seed, is_watched: false, site => {
    var mended = copy site
    at_risk = risks_of(site).map(risk => risk.file.path)
    files = mended.survey().files
    for folder in proposal.propose(files, at_risk, 1 + seed % 3) { mended.recopy(folder.path) }
    expect mended.truly_missed().is_empty() and risks_of(mended).is_empty()
  })
}

test "so does an extra run of just the files at risk" (seed: u32) {
  play(seed, is_watched: false, site => {
    var mended = copy site
    at_risk = risks_of(site).map(risk => Text(risk.file.path))
    _ = mended.survey()
    mended.run_listed(:extra, at_risk)
    expect mended.truly_missed().is_empty() and risks_of(mended).is_empty()
  })
}

test "with a survey after each run, a file is called left out just if it was" (seed: u32) {
  var rng = random.new(seed), site = Site(["./a/0", "./a/c/0", "./ab/0"])
  site.keeps_lists = true
  _ = site.survey()
  for _ in 0..40 {
    runs = site.log.size
    act(edit site, edit rng, is_watched: true)
    if site.log.size > runs { _ = site.survey() }
    for risk in risks_of(site) {
      modified = risk.file.version.modified
      runs_to_blame = if modified > site.previous_run {
        site.all_failures
      } else {
        site.unmended_failures
      }

      blamed = if risk.evidence is :left_out(started, _) { some(started) } else { none }
      expect blamed == runs_to_blame.get((risk.file.path, modified))
    }
  }
}

test "a file that a run failed on is found until it has a true copy, whatever its date" (
  seed: u32,
) {
  var rng = random.new(seed), site = Site(["./a/0", "./a/c/0", "./ab/0"])
  site.keeps_lists = true
  for _ in 0..40 {
    if rng.below(4) == 0 { site.tree.write_dated(any_file(edit rng), far_future) }
    runs = site.log.size
    act(edit site, edit rng, is_watched: true)
    if site.log.size > runs { _ = site.survey() }
    found = risks_of(site).map(risk => risk.file.path)
    for path in site.files().filter(path => site.is_failing(path)) { expect found.has(path) }
  }
}

// Changes the mode or the date of a folder, which may be the top, and returns its path.
fn stamp_any_folder(edit tree: World, edit rng: random.Rng) -> Text {
  folder: Text = if rng.below(3) == 0 { top } else { any_folder(edit rng) }
  if rng.below(2) == 0 { tree.chmod(folder) } else { tree.set_date(folder, age: 1h) }
  folder
}

test "stamping folders between runs changes no finding, and adds no record for a file" (seed: u32) {
  var rng = random.new(seed), plain = Site(["./a/0", "./a/c/0", "./ab/0"])
  plain.keeps_lists = each(false, true)
  var stamped = copy plain
  for _ in 0..8 {
    var same_rng = copy rng
    for _ in 0..5 {
      act(edit plain, edit rng, is_watched: false)
      act(edit stamped, edit same_rng, is_watched: false)
    }

    _ = (plain.survey(), stamped.survey())
    for _ in 0..4 { _ = stamp_any_folder(edit stamped.tree, edit rng) }
    plain.tree.now = stamped.tree.now
    _ = (plain.survey(), stamped.survey())
    expect risks_of(stamped) == risks_of(plain)
    expect stamped.history.files == plain.history.files
  }
}

// When a folder's stamps allow that it was away, with both ends included.
data Span { folder: Text, start: Moment, end: Moment }

// A line of the log, whose time stands for each moment from `first` to `last`.
data Line { text: Text, kind: Kind, first: Moment, last: Moment }

table Precision | step: Duration | pattern: Str {
  exact         | 1us            | "%Y-%m-%dT%H:%M:%S.%6fZ"
  second        | 1s             | "%Y-%m-%dT%H:%M:%SZ"
  minute        | 1m             | "%Y-%m-%dT%H:%MZ"
  hour          | 1h             | "%Y-%m-%dT%HZ"
}

fn line_for(started: Moment, kind: Kind, precision: Precision) -> Line {
  words = match kind {
    :full => "full"
    :recopy(folder) => "copied {folder}"
    else => ""
  }

  first = started.round_down(precision.step)
  text = "{zone.format(precision.pattern, started)} {words}\n"
  Line { text, kind, first, last: first + precision.step - 1us }
}

// The rule for a file that's older than every run, and is never touched.
fn should_be_safe(path: Str, spans: [Span], log: [Line]) -> Bool {
  in_use = log.filter(run => not log.any(later => later.kind is :full and later.first > run.first))
  reaching = in_use.filter(run => run.kind is not :recopy(folder) or path.starts_with(folder))
  doubts = spans.filter(span => {
    path.starts_with(span.folder)
      and reaching.any(run => max(span.start, run.first) <= min(span.end, run.last))
  })

  reaching.any(run => run.kind is not :incremental and doubts.all(span => span.end < run.first))
}

test "whatever the log comes to say, just the files that a run may have missed are in doubt" (
  seed: u32,
) {
  paths: List<Str> = ["./0", "./a/0", "./a/c/0", "./ab/0", "./ab/c/0"]
  var rng = random.new(seed), site = Site(paths), spans = List<Span>()
  full_run = site.log[0]
  (precisions, lateness) = each((1, 0s), (2, 500ms), (4, 0s), (4, 20s))
  site.tree.now += lateness
  var surveyed = site.survey().started
  for _ in 0..8 {
    var stamps = Map<Text, Moment>()
    for _ in 0..rng.below(5) {
      folder = stamp_any_folder(edit site.tree, edit rng)
      stamps[folder] = site.tree.now
    }

    for folder, own in stamps {
      above = stamps.get(parent(folder)) else continue
      spans.push(Span { folder, start: surveyed, end: min(own, above) })
    }

    // The log is written afresh. Everything happens whole minutes apart, so there are many ties.
    minutes = (site.tree.now - full_run.started).seconds() / 60
    var log: List<Line> = [line_for(full_run.started, :full, :exact)]
    for _ in 0..rng.below(5) {
      kind: Kind = match rng.below(6) {
        0 => :full
        1..=2 => :incremental
        else => :recopy(any_folder(edit rng))
      }

      started = site.tree.now - rng.below(minutes) * 1m
      log.push(line_for(started, kind, Precision.all[rng.below(precisions)]))
    }

    site.log = run_log.parse(log.map(line => line.text).join(""), site.tree.now)
    surveyed = site.survey().started
    risks = risks_of(site)
    expect risks.all(risk => risk.evidence.cause() is :unconfirmed)
    for path in paths {
      expect risks.all(risk => risk.file.path != path) == should_be_safe(path, spans, log)
    }
  }
}
