// What the table remembers across a restart, and how that's written in a file.
import bytes { Bytes }
import crc
import /share/protocol { Count, Epoch, Job, SheetId }

pub data Record {
  sheet: Sheet?,  // None until the operator has put one on.
  is_flamed_out: Bool,
  next_epoch: Epoch,  // No sender has been given this epoch, or a later one.
}

pub Record is Bytes { is_saved = true }

pub data Sheet { id: SheetId, job: Job?, last_cut: Count } where last_cut <= (job?.segments else 0)

// That of a table which has never run.
pub const empty = Record { sheet: none, is_flamed_out: false, next_epoch: 0 }

const checksum_size = 4

// The file is the record, and then its checksum.
pub fn Record.encode(self) -> List<u8> {
  var file = bytes.encode(self)
  file.extend(crc.crc32(0, file).be_bytes())
  file
}

// Returns none if the file is damaged.
pub fn decode(file: [u8]) -> Record? {
  if file.size < checksum_size { return none }
  body = file[..file.size - checksum_size]
  if file.be32(body.size) != crc.crc32(0, body) { return none }
  bytes.try_decode<Record>(body)
}

pub fn reads_back(record: Record) -> Bool {
  claim result

  decode(record.encode()) == record
}

// A file with one byte changed is never read, as that record or any other.
pub fn shows_damage(record: Record, at: Size, byte: u8) -> Bool {
  claim result

  var file = record.encode()
  if at >= file.size or file[at] == byte { return true }
  spec body = file[..file.size - checksum_size]
  proof {
    if at < body.size { crc.crc32_shows_change(0, body, at, byte) }
  }

  file[at] = byte
  decode(file) is none
}
