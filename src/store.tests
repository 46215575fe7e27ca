import codec
import system { Disks, FakeDisk }
import ./sample { Value }

with Fs, Disk, Disks, FileInfo, FileControl = FakeDisk.new()

// A real memory from before there were checksums. Its one source is frozen at 44.
const earlier_memory = """
  gnMc3WmhBN8wOl7J3rLyQXHgoQbfMBcyB0fQST62qf1EbWFzdIo2A1gbLydnUR6hyciuy2PsGfJt94NyXcV5sq6CRBStQoXG
  DY9ClJF33vf+4A/BdmvBMuFCNDQe5tHZpodkBh/lnKrgA3IPn4IzitrhHqrT2aaHZAYaze49g2EalJFNmhruyhPBdmvBMuFC
  NDQBGorMEwCExiTnMXNfq+EbAA4nBxqAhB4bAEbDIwMAg6dIeEyz/AHB7aEaQyIqA4GeIuoPJdMDAGPUAwB20wMA1tQDANLT
  AwDy0wMAndMDAGjVAwDX1AMAm9QDAODUAwBJ1QMAB9QDAAvUAwDN1QMAhLxnH3u8x2PsC+AApQS8Z4W1E7j3/gAaRnsEAB/B
  V0IvhPrbUgAaJE4IAB8EZQbbv5NUtAAaQyIMAB8V0cVJheD8wwAaZfYPAB9fJ9pOna6pPgAa7soTAB/lnKrgA3IPn+oDPiQM
  ALT3DwCKzBMAGs3uPQDg4IX5Go9ClJH0qcKq4EFuQXYAYEFh4IIp2trhg8tcM4r7wBu02P0VHqrT2aaHZAZYJDAwMDAwMDAw
  MDAwMDAwMDAwMDAwMDAwMDAwMDAwMDAwMDAwMBrN7j0=
  """

fn earlier_station() -> Station {
  io.make_folders("earlier")
  saved = codec.from_base64(earlier_memory.replace("\n", "")) else panic("it's base64")
  io.save("earlier/memory", saved)
  recall("earlier") else panic("it has been saved")
}

test "a memory from an earlier version keeps its records" {
  source = earlier_station().quantities[0].instruments[0].source
  expect source.trust.fault is :frozen(_) and source.trust.owed == 3
  expect source.reading()?.value == Value.of(44.0)
  expect source.reading()?.fingerprint == source.latest?.sighting.sample.fingerprint
}

test "a memory reads back as it was saved, and not with a bit flipped or its end lost" {
  station = earlier_station()
  var store = Store.open("state")
  store.remember(station)
  expect recall("state") == station

  saved = io.read("state/memory")
  at = each(0..saved.size)
  var damaged: List<List<u8>> = [copy saved[..at]]
  for bit in 0..8 {
    var flipped = copy saved
    flipped[at] ^= u8(1 << bit)
    damaged.push(flipped)
  }

  for contents in damaged {
    io.save("state/memory", contents, durable: false)
    expect recall("state") fails Damaged {}
  }
}

type Loss = removed | moved | replaced

fn lose_folder(loss: Loss) {
  if loss is :removed { io.remove_tree("state") } else { io.rename("state", "old") }
  if loss is :replaced { io.make_folders("state") }
}

fn Store.write(edit self, file: Str, station: Station) {
  if file == "memory" { @remember(station) } else { @publish(Report.of(station, true)) }
}

test "whatever becomes of the folder, a file is only written by the store that has its lock" {
  station = earlier_station()
  file = each("memory", "readings.json")
  var store = Store.open("state")
  lose_folder(each(Loss.all))
  if each(false, true) {
    _rival = Store.open("state")
    expect store.write(file, station) fails io.Error { reason: :busy, .. }
    expect not io.exists("state/{file}")
  }

  store.write(file, station)
  expect io.exists("state/{file}") and is_watched("state")
}
