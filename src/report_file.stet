// Saves the report where the user says, unless that would harm the tree, the history or the
// record of the runs.
import file_details
import io
import ./history_file
import ./survey { Survey }

pub type NotSaved = in_tree | over_history | over_input | unwritable(io.Error)

pub fn NotSaved.message(self) -> Text {
  match self {
    :in_tree => "it has to be kept outside the tree"
    :over_history => "that's the history's own file"
    :over_input => "that's the run log, or a list in use"
    :unwritable(e) => "{e.reason}"
  }
}

// Replacing a hard link to a file in the tree would stamp that file, and so put it in doubt.
fn was_surveyed(file: Path, fresh: Survey) -> Bool {
  metadata = file_details.metadata(file, follow: true) else return false
  version = survey.version_of(metadata)
  fresh.files.any(found => found.version == version)
}

// `io.save` would write a path such as /dev/fd/3 in place, where a failure could leave a part. This
// always renames a whole file into place, or else fails.
fn replace_whole(file: Path, text: Str) { io.save_with(file, fill: add => add(text)) }

// `fresh` is the survey of `tree`, and `history` is the history's folder. `inputs` are the run log
// and the lists that were read.
pub fn save(file: Path, text: Str, tree: Path, fresh: Survey, history: Path, inputs: [Path]) {
  // Nothing is written but the whole text, where `file` leads, once that's been found to be
  // harmless.
  claim never uses files except [files.read, replace_whole]
  claim if succeeds { replace_whole returned _ }
  claim before replace_whole(into, written) {
    written == text
      and file_details.resolve_link(file) returned into
      and io.is_within(into, tree) returned false
      and io.is_within(into, history_file.path_in(history)) returned false
      and was_surveyed(into, fresh) returned false
      and every input in inputs { io.is_same_file(into, input) returned false }
  }

  {
    // `is_within` doesn't follow a link to a file that's still missing, but a save does.
    target = file_details.resolve_link(file)
    if io.is_within(target, tree) or was_surveyed(target, fresh) { fail NotSaved.in_tree }
    if io.is_within(target, history_file.path_in(history)) { fail NotSaved.over_history }
    for input in inputs {
      if io.is_same_file(target, input) { fail NotSaved.over_input }
    }

    replace_whole(target, text)
  } catch io.Error(e) {
    fail NotSaved.unwritable(e)
  }
}
