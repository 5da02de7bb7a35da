// Reads one group's folder of record files.
import cores
import io
import ./listing { FileId, Listing, extension }
import ./record_file { Records, read_file }
import ./warm_up { WarmUpLength }

// The folder may have changed as it was read, so nothing can be concluded from a Group until its
// `listing` is confirmed.
pub data Group { listing: Listing, records: Records }

pub fn read_folder(folder: Path, warm_up: WarmUpLength?) -> Group {
  claim if succeeds { result.listing.folder == folder }
  claim if succeeds {
    any read_machines<Records>(listed, length, _, _) returned found {
      listed == folder
        and length == warm_up
        and identical(result.listing, found.0)
        and identical(result.records, found.1)
    }
  }

  (listed, records) =
    read_machines(folder, warm_up, Records {}, (edit sum, machine) => sum.add(machine))
  Group { listing: listed, records }
}

// Adds each file's records to `initial`, once however many names the file has.
pub fn read_machines<S: Owned>(
  folder: Path,
  warm_up: WarmUpLength?,
  take initial: S,
  add: concurrent fn(edit S, Records),
) -> (Listing, S) {
  claim if succeeds { result.0.folder == folder }

  // One file that's refused is enough to refuse the folder, and only the other names are ignored.
  claim if succeeds { read_file never failed }
  claim before read_file(_, length) { length == warm_up }
  claim if succeeds {
    any io.list_names(listed) returned names {
      listed == folder
        and read_file.calls.size == names.count(name => name.ends_with(extension))
        and result.0.ignored_count == names.count(name => not name.ends_with(extension))
    }
  }

  names = io.list_names(folder)
  files = listing.record_files(names)
  Progress { sum, ids, .. } = cores.fold(
    files,
    :in_order,
    Progress { sum: initial },
    name => read_file("{folder}/{name}", warm_up),
    (edit progress, file) => {
      if progress.distinct_ids.add(file.id) { add(edit progress.sum, file.records) }
      progress.ids.push(file.id)
    },
  )

  (Listing { folder, names: files, ids, ignored_count: names.size - files.size }, sum)
}

// `ids` has the file that each name so far led to, and `sum` has each of those files once.
type Progress<S> { sum: S, ids: List<FileId> = [], distinct_ids: Set<FileId> = Set() }
