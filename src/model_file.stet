// The model's file, which each new Python process has to load.
import codec
import grants
import io
import sha256
import system
import ./day { BadInput, stat_of }
import ./fair_value { FairValue }

// Each load is given the same digest, so a day is never priced by two different models.
pub type ModelFile { pub readonly path: Path, sha256: Text }

pub fn ModelFile.read(path: Path) -> ModelFile {
  if stat_of(path).kind is not :file {
    fail BadInput { message: "{path}: the model must be a regular file" }
  }

  // Python gets the name as text, so any bytes that Stet has escaped would name another file. And
  // its sandbox isn't granted a name that has a line break.
  name = path.display()
  if system.raw_name_bytes(name) != name.bytes or name.has('\n') {
    fail BadInput { message: "{path}: the model file's name must be plain UTF-8, on one line" }
  }

  contents = io.read(path) catch e { fail BadInput { message: e.unquoted() } }
  ModelFile { path, sha256: codec.hex(sha256.sha256(contents)) }
}

pub fn ModelFile.load(self) -> FairValue.load { FairValue.load(grants.readable(@path), @sha256) }
