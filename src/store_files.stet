// What the server knows of the store's own files, which it has to look at before that's opened.
import io
import system { Disk }

// The store keeps its records in one of these at a time.
const journals: List<Text> = ["state.0", "state.1"]

pub fn exist_in(data_folder: io.Folder) -> Bool {
  data_folder.list_names().any(name => journals.has(name))
}

// Whether a running server has the store open.
pub fn are_locked(data_folder: io.Folder) -> Bool {
  journals.any(journal => {
    data_folder.exists(journal)
      and Disk.is_locked(data_folder.open(journal).handle, 0, 1) is :locked
  })
}

pub fn size_of_records(data_folder: io.Folder) -> Int {
  var size = 0
  for journal in journals { size = max(size, data_folder.stat(journal)?.size else 0) }
  size
}
