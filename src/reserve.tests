import system { FakeDisk }

with Fs, Disk, FileInfo, FileControl = FakeDisk.new()

fn here() -> io.Folder { io.Folder.open_to_edit(".") }

fn reserved() -> Int { size_in(here()) }

test "the reserve follows the size of the store's records, up and down" {
  if each(true, false) { Disk.reserve.answer_next(:failed(:unsupported)) }
  with Reserve = Room(here()) {
    for (records, expected) in [(0, 4), (2_500_000, 7), (1_048_576, 5)] {
      io.save("state.1", List.filled(records, u8(1)))
      Reserve.top_up()
      expect reserved() == expected << 20
    }
  }
}

test "no piece is saved until the reserve is whole" {
  with Reserve = Room(here()) {
    Fs.free_bytes = 3_500_000
    expect Reserve.begin_save() fails io.Error { reason: :full, .. }
    expect reserved() >= 3 << 20
    Fs.free_bytes += 1 << 20
    _ = Reserve.begin_save()
  }
}

test "loans wait for the pieces that are being written, and keep others out" {
  with Reserve = Room(here()) {
    _ = tasks.all(
      () => {
        _permit = Reserve.begin_save()
        _ = tasks.sleep(2s)
        expect reserved() == 4 << 20
      },
      () => tasks.map_index(3, _ => {
        _ = tasks.sleep(1s)
        _loan = borrow()
        expect Reserve.begin_save() fails io.Error { reason: :full, .. }
        _ = tasks.sleep(1s)
        expect reserved() == 3 << 20
      }),
    )

    _ = Reserve.begin_save()
    expect reserved() == 4 << 20
  }
}
