import /share/samples { job_of }

const part_cut = Record {
  sheet: Sheet { id: 7, job: job_of(15), last_cut: 5 },
  is_flamed_out: true,
  next_epoch: 2,
}

test "every record reads back" (record: Record) { expect decode(record.encode()) == record }

test "no byte of a file can be changed to any other" {
  file = part_cut.encode()
  for at in 0..file.size {
    for flipped in 1..=255 {
      var damaged = copy file
      damaged[at] ^= u8(flipped)
      expect decode(damaged) is none
    }
  }
}

test "a file that's cut short, added to or wiped is damaged" {
  file = part_cut.encode()
  for size in 0..file.size {
    expect decode(file[..size]) is none
    expect decode(file + file[..size + 1]) is none
    expect decode(List.filled(size + 1, u8(0))) is none
  }
}
