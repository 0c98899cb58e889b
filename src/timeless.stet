// The only code that asks the disk for a file's details, since those include its times. Each claim
// here gives the whole answer in terms of the other details, so no time gets any further.
import file_details
import io
import system { FileKind }

// Returns none if nothing is at `path`.
pub fn kind_at(folder: io.Folder, path: Str) -> FileKind? {
  claim fails == (io.Folder.stat failed _)
  claim if succeeds {
    last io.Folder.stat(_, path) returned stat and result == stat?.kind
  }

  folder.stat(path)?.kind
}

// Whether these are two names of one file.
pub fn is_same_file(folder: io.Folder, first: Str, second: Str) -> Bool {
  claim fails == (io.Folder.stat failed _)
  claim if succeeds {
    any io.Folder.stat(_, first_asked) returned one {
      any io.Folder.stat(_, second_asked) returned other {
        first_asked == first
          and (one is none or second_asked == second)
          and result
            == (one is some(a) and other is some(b) and a.device == b.device and a.inode == b.inode)
      }
    }
  }

  folder.stat(first) is some(one) and folder.stat(second) is some(other) and one.is_same_file(other)
}

// Whether there's a file at `path` that has no other name.
pub fn has_one_name(folder: io.Folder, path: Str) -> Bool {
  claim fails == (file_details.metadata_in failed _)
  claim if succeeds {
    last file_details.metadata_in(_, path) returned details and result == (details?.links == 1)
  }

  file_details.metadata_in(folder, path)?.links == 1
}

// The room that removing a file would free, in whole blocks. A file that isn't there takes none.
pub fn room_taken_by(folder: io.Folder, path: Str) -> Size {
  claim fails == (file_details.metadata_in failed _)
  claim if succeeds {
    last file_details.metadata_in(_, path) returned details
      and result == if details is some(found) { max(found.size, found.blocks * 512) } else { 0 }
  }

  found = file_details.metadata_in(folder, path) else return 0
  max(found.size, found.blocks * 512)
}

pub data Entry { name: Text, kind: FileKind }

// Lists a tree, as `io.Folder.walk` does.
pub fn walk(
  folder: io.Folder,
  path: Str,
  enter: fn(Str) -> Bool,
  on_failure: fn(io.Error),
) -> List<Entry> {
  claim fails == (io.Folder.walk failed _)
  claim if succeeds {
    any io.Folder.walk(_, _, _, _) returned found {
      result == found.map(entry => Entry { name: entry.name, kind: entry.stat.kind })
    }
  }

  folder
    .walk(path, enter: below => enter(below), on_failure: (_, e) => on_failure(e))
    .map(entry => Entry { name: entry.name, kind: entry.stat.kind })
}
