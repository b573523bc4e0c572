import file_details
import system { FakeDisk }
import ./grids { test_folder }
import ./init
import ./sparse_grid { field, save_sparse, single_release }

with Fs, Disk, FileInfo, FileControl = FakeDisk.new()

test "show needs only permission to read" {
  save_sparse(single_release())
  init.accept_cells(test_folder(), field)
  file_details.chmod("g/cells", 0o444)
  file_details.chmod("g/journal", 0o444)
  file_details.chmod("g", 0o555)
  print(test_folder(), _ => {})
}
