// Sees that each order file counts exactly once. No two names may mean one file, and by a file's
// turn to be read, its name mustn't have come to mean another.
//
// The files aren't kept open meanwhile. A day may have more than a process can hold, and opening a
// named pipe early would release its writer.
import file_details
import io
import unix { FileInfo }
import xxh
import ./bad_input { BadInput, stat_of }

// An order file as it was before any orders were read. A recorder may still be adding rows, so its
// size and time are free to change.
pub type OrderFile { pub readonly path: Path, stat: io.Stat, fingerprint: Fingerprint }

// An inode isn't enough to know a file by. A new file often gets the inode of one that was removed,
// and a copy can be written over a regular file, in place. The times are nanoseconds since 1970, or
// none if the system doesn't say.
type Fingerprint =
  | regular(created_at: Int?, checksum: u64)
  | pipe(last_changed_at: Int?)  // This covers anything else that isn't a regular file.

// A file that was created after this time is another one.
fn Fingerprint.latest_creation_time(self) -> Int? {
  match self {
    :regular(created_at, _) => created_at
    // Only an open file says when it was created, but a pipe's last change is no earlier.
    :pipe(last_changed_at) => last_changed_at
  }
}

pub fn OrderFile.all(paths: [Path]) -> List<OrderFile> {
  // This comes before any is opened, since opening a named pipe again would wait forever.
  stats = paths.map(path => stat_of(path))
  if first_repeat(stats) is some(index) {
    fail BadInput { message: "{paths[index]}: the order file is named twice" }
  }

  List.filled_by(paths.size, index => OrderFile.of(paths[index], stats[index]))
}

// Returns the position of the first file that's the same as an earlier one.
fn first_repeat(files: [io.Stat]) -> Int? {
  claim if result is some(index) {
    0 <= index < files.size
      and any earlier in 0..index { files[index].is_same_file(files[earlier]) }
  }

  claim every later in 0..(result else files.size), earlier in 0..later {
    not files[later].is_same_file(files[earlier])
  }

  var seen = Set<(Int, Int)>()
  for index, file in files {
    invariant every id in seen {
      any earlier in 0..index { id == (files[earlier].device, files[earlier].inode) }
    }

    if seen.has((file.device, file.inode)) { return index }
    seen.add((file.device, file.inode))
  }

  none
}

fn OrderFile.of(path: Path, stat: io.Stat) -> OrderFile {
  if stat.kind is not :file {
    metadata = file_details.metadata(path, follow: true) else fail replaced(path)
    return OrderFile { path, stat, fingerprint: :pipe(metadata.changed.to_nanos()) }
  }

  file = open_same(path, stat)
  OrderFile { path, stat, fingerprint: :regular(creation_time(file), checksum_of(file, stat.size)) }
}

// Fails if what `consume` was given turns out not to be this file.
pub fn OrderFile.read(self, consume: fn(take io.Reader) fails BadInput | io.Error) {
  file = open_same(@path, @stat)
  is_newer = creation_time(file) is some(time)
    and @fingerprint.latest_creation_time() is some(latest)
    and time > latest
  if is_newer { fail replaced(@path) }

  consume(file.reader())

  // This comes last, so that it also notices a file that's cut short while it's read.
  if @fingerprint is :regular(_, was) and checksum_of(file, @stat.size) != was {
    fail replaced(@path)
  }
}

fn open_same(path: Path, stat: io.Stat) -> io.File {
  file = io.open(path)
  now = file.stat()
  if not now.is_same_file(stat) or now.kind != stat.kind { fail replaced(path) }
  file
}

fn creation_time(file: io.File) -> Int? {
  match FileInfo.id_of(file.handle) {
    :ok(identity) => identity.created
    :unsupported => none
    :failed(reason) => fail file.error(reason)
  }
}

// Covers the first `size` bytes.
fn checksum_of(file: io.File, size: Size) -> u64 {
  var hash = xxh.Xxh64.new()
  file.read_with(max_bytes: size, chunk => hash.add(chunk))
  hash.digest()
}

fn replaced(path: Path) -> BadInput {
  BadInput { message: "{path}: the order file was moved or replaced during the replay" }
}
