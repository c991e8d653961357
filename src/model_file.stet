// The model's file, which each new Python process has to load.
import io
import system
import ./bad_input { BadInput, stat_of }

// The file is read once, and each load is given those bytes. So a day is never priced by two
// different models, and a reload doesn't depend on what has become of the file.
pub type ModelFile { pub readonly path: Path, pub readonly contents: List<u8> }

pub fn ModelFile.read(path: Path) -> ModelFile {
  refuse_pipe_or_odd_name(path)
  contents = io.read(path) catch e { fail BadInput { message: e.unquoted() } }
  ModelFile { path, contents }
}

// Nothing else depends on this, since Python is only given the bytes. The owner chose to keep the
// model a regular file with a plain name (see "Settled limits" in NOTES.md).
fn refuse_pipe_or_odd_name(path: Path) {
  if stat_of(path).kind is not :file {
    fail BadInput { message: "{path}: the model must be a regular file" }
  }

  name = path.display()
  if system.raw_name_bytes(name) != name.bytes or name.has('\n') {
    fail BadInput { message: "{path}: the model file's name must be plain UTF-8, on one line" }
  }
}
