// Copies of the logs in the folder `books`, for tests that restore the wrong one.
import server/scenarios { main_host, read_file_bytes, remove_file, write_file }

pub type Kept = journal | register

// A file that was missing is none.
pub data Backup { files: List<(Text, List<u8>?)> }

pub fn back_up(kept: Kept) -> Backup {
  paths = ["0", "1"].map(ending => "books/{kept.name}.{ending}")
  Backup { files: paths.list().map(path => (path, read_file_bytes(path))) }
}

pub fn Backup.restore(self) {
  for (path, saved) in @files {
    if saved is some(contents) { write_file(path, contents) } else { remove_file(path) }
  }
}

pub fn all_files() -> Map<Text, List<u8>> { main_host().edit_disk(disk => copy disk.files) }
