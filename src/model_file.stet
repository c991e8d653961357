// The model's file, which each new Python process has to load.
import codec
import grants
import io
import sha256
import ./day { BadInput, stat_of }
import ./fair_value { FairValue }

// Each load is given the same digest, so a day is never priced by two different models.
pub type ModelFile { pub readonly path: Path, sha256: Text }

pub fn ModelFile.read(path: Path) -> ModelFile {
  if stat_of(path).kind is not :file {
    fail BadInput { message: "{path}: the model must be a regular file" }
  }

  contents = io.read(path) catch e { fail BadInput { message: e.unquoted() } }
  ModelFile { path, sha256: codec.hex(sha256.sha256(contents)) }
}

pub fn ModelFile.load(self) -> FairValue.load { FairValue.load(grants.readable(@path), @sha256) }
