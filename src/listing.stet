// Which record files a folder has, and whether those are still the ones that were read.
import cores
import file_details
import io
import system { FileTime }
import unix { FileInfo }

pub const extension = ".snap"

pub fn record_files(names: [Text]) -> List<Text> { names.filter(name => name.ends_with(extension)) }

// This is the same under all of a file's names, and differs for a copy. A new file can get the
// inode number of one that was removed, so it has the time of creation too, if the disk keeps that.
pub type FileId { device: Int, inode: Int, created: Int? }

pub fn FileId.of(file: io.File) -> FileId {
  stat = file.stat()
  created: Int? = match FileInfo.id_of(file.handle) {
    :ok(identity) => identity.created
    :unsupported => none
    :failed(reason) => fail file.error(reason)
  }

  FileId { device: stat.device, inode: stat.inode, created }
}

// A folder's record files, and the file that each name led to when it was read. `ignored_count`
// is how many of the folder's entries aren't named as record files.
pub data Listing { folder: Path, names: List<Text>, ids: List<FileId>, ignored_count: Int }

pub type Changed { folder: Text }

Changed is Shown {
  fn text(self) -> Text {
    "{@folder}: a {extension} file was added, removed or replaced while the folder was being read"
  }
}

// A look misses a file that's renamed over and over about one time in three.
const max_looks = 12

// Fails unless the folder has just these names, and each still leads to the same file.
//
// A look takes time, so it only shows one moment if no name changed meanwhile. But the names that
// are ignored may never stop changing, and then it has to be enough that many looks agree.
pub fn Listing.confirm(self) {
  for _ in 0..max_looks {
    before = last_change(@folder)
    if record_files(io.list_names(@folder)) != @names
        or cores.map(@names, name => FileId.of(io.open("{@folder}/{name}"))) != @ids {
      fail Changed { folder: @folder.display() }
    }

    if last_change(@folder) == before { return }
  }
}

// This differs once any name in the folder has changed. A program that syncs folders puts back
// `modified`, but it can't put back `changed`.
fn last_change(folder: Path) -> FileTime {
  details = file_details.metadata(folder, follow: true) else fail io.error(folder, :missing)
  details.changed
}
