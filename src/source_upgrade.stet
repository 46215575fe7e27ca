// Reads a memory from when a source's last sample was always its reading.
part of source

data ReadingV1 { value: Value, measured: Instant, is_dated: Bool }
data LatestV1 { sighting: Sighting, reading: ReadingV1, changed: Instant }

pub LatestV1 is Bytes

pub Latest is Bytes {
  version = 2
  fn upgrade(take old: LatestV1) -> Latest {
    ReadingV1 { value, measured, is_dated } = old.reading
    reading = Reading { value, fingerprint: old.sighting.sample.fingerprint, measured, is_dated }
    Latest { sighting: old.sighting, appeared: measured, reading, changed: old.changed }
  }
}
