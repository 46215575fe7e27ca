// Reads Linux's clocks.
import io
import unix
import ./timeline { Clocks }

pub fn clocks() -> Clocks {
  Clocks {
    boot_id: io.read_text("/proc/sys/kernel/random/boot_id").trim(),
    since_boot: 1us * (Process.read_clock(:since_boot) / 1000),
    wall: Clock.now(),
  }
}
