// Limits the memory that a split may use.
import io
import system { FakeDisk }
import tasks
import ./catalog { File }
import ./handover { Request }
import ./split
import ./tables
import ./testing/images { lay_out }
import ./volume

// Each side has 16 MiB of data, and all of it has to cross. With many free blocks that takes only
// a few rounds, so holding a round, a file or the free blocks in memory would go over the limit.
test "a whole split holds only a small buffer of data"
    with Fs, Disk, FileInfo, FileControl = FakeDisk.new() {
  set_time_limit(120s)
  count = 4096
  files = List.filled_by(2, id => {
    blocks = List.filled_by(count, i => u32(22 + 2 * id * count + i))
    File { size: count * 4096, checksum: 0, blocks }
  })

  contents = catalog.of_paths(files, [("a", :folder), ("a/x", :file(0)), ("y", :file(1))])
  Fs.files["image"] = lay_out(tables.encode(contents, 22 + 3 * count, 10, 0))
  moved = tasks.isolated(limits: tasks.Limits { memory: 3 << 20 }, () => {
    image = io.open_to_write("image")
    var target = volume.open(image, 0)
    split.split(edit target, Request { folders: ["/a"] }, 0).moves.size
  })

  expect moved == 2 * count
}
