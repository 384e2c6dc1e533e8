import system { FakeDisk }
import /share/samples { job_of }
import ./record { Sheet }

with Fs, Disk, FileInfo, FileControl = FakeDisk.new()

fn after_cut(last_cut: Int) -> Record {
  Record { sheet: Sheet { id: 7, job: job_of(15), last_cut }, is_flamed_out: false, next_epoch: 1 }
}

test "a new folder has no sheet, and then has the last record that was saved" {
  _lock = lock("shop/state")
  expect recover("shop/state") == record.empty
  for number in 1..=3 { save("shop/state", after_cut(number)) }
  expect recover("shop/state") == after_cut(3)
  expect io.list_names("shop/state") == ["table.state"]
}

test "a power cut during a save leaves the old record, or else the new one" {
  io.make_folders("state")
  save("state", after_cut(5))
  Disk.power_loss_after = each(0..10)
  var was_saved = true
  save("state", after_cut(6)) catch _ { was_saved = false }
  Disk.restart(each(0..10))

  found = recover("state")
  expect found == after_cut(6) or (found == after_cut(5) and not was_saved)
  expect io.list_names("state") == ["table.state"]
}

test "a damaged file is left as it is" {
  io.make_folders("state")
  junk = each("junk", "")
  io.save("state/table.state", junk)
  expect recover("state") fails :damaged
  expect io.read("state/table.state") == junk
}

test "a file that can't be read isn't taken for a missing one" {
  io.make_folders("state")
  save("state", after_cut(5))
  Fs.read.answer_next(:failed(:denied))
  expect recover("state") fails :unusable(_)
  expect recover("state") == after_cut(5)
}
