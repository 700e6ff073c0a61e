// Reads the lists of what runs really copied.
import system
import ./tree_paths { top }

// The paths on one list, spelled as a survey spells them.
pub type Listed = Frozen<Set<Text>>

pub table Problem | message: Str {
  cut_short       | "its last entry isn't ended, so it may have been cut short"
  absolute_path   | "it has an absolute path, and not one from the top of the tree"
  step_up         | "it has a path with a `..` step"
}

// Only the leading ./ is optional. Tidying anything else, such as a space or a carriage return at
// the end, could turn one file's name into another's.
fn parse(contents: [u8]) -> Set<Text> {
  ending: u8 = if contents.has(0) { 0 } else { '\n' }
  if contents.last() is some(last) and last != ending { fail Problem.cut_short }

  var paths = Set<Text>()
  for entry in contents.split(ending) {
    if entry.is_empty() { continue }
    path = system.decode_file_name(entry)
    if path.starts_with("/") { fail Problem.absolute_path }
    if path.split('/').has("..") { fail Problem.step_up }
    paths.put(if path.starts_with(top) { path } else { "{top}{path}" })
  }

  paths
}
