// Resumes splits that another release of volsplit began.
import codec
import io
import sha256
import server/scenarios { main_host, run_command, write_file }
import ./header { Header, Progress }
import ./tables
import ./testing/commands { read_image, with_machine }
import ./testing/images { make_image }
import ./testing/interruptions { mid_exchange, run_until }
import ./testing/samples { crowded, gridlock, model_of }
import ./volume

// A CRC would be blind to the headers, since each ends with its own.
fn image_hash() -> Text { codec.hex(sha256.sha256(read_image())[..8]) }

// The hashes are of the images that volsplit left, halfway and at the end, before it had `--keep`.
test "a split that an earlier release began is finished as it would have been" with scenarios {
  with_machine(() => {
    _ = make_image(model_of(crowded), crowded)
    expect run_until(mid_exchange, "split image /a").exit_code == 1
    expect image_hash() == "4664f77e81f3d87b"
    expect run_command("resume image").stdout.ends_with("Finished the split of volume 1.\n")
    expect image_hash() == "446dfb2beeb472d3"
  })
}

// The hashes are of the images that volsplit left, after the first step and at the end, when it
// still began such splits.
test "a split that gives the client no files is finished, if it has begun" with scenarios {
  with_machine(() => {
    _ = make_image(model_of(gridlock), gridlock)
    main_host().run_function(() => {
      image = io.open_to_write("image")
      var target = volume.open(image, 0)
      var whole = target.read_catalog()
      whole.set_marks(whole.entries.map(entry => if entry.name == "ab" {
        :leaving
      } else {
        :unmarked
      }))

      marked = tables.encode(whole, target.header.blocks, 1, 1)
      plan_checksum: u32 = 3046679646  // This is what that release recorded.
      target.write_slot(1, marked.bytes)
      target.commit(Header {
        ..marked.header,
        phase: :exchanging(Progress { rounds_done: 0, plan_checksum }),
      })
    })

    expect image_hash() == "107493c5120b961a"
    expect run_command("resume image").stdout
      .contains("(client): blocks 10-13, 0 files in 0 blocks")
    expect image_hash() == "4d6fc1834aad7828"
  })
}

test "a split that was planned differently isn't resumed" with scenarios {
  with_machine(() => {
    _ = make_image(model_of(gridlock), gridlock)
    _ = run_until(mid_exchange, "split image /a")
    var image = read_image()
    head = header.decode(image[..4096]) else panic("it has a header")
    forged = Header { ..head, phase: :exchanging(Progress { rounds_done: 1, plan_checksum: 0 }) }
    image[..8192].copy_from(forged.encode() + forged.encode())
    write_file("image", image)
    expect run_command("resume image").stderr.contains("doesn't match the plan")
    expect read_image() == image
  })
}
