import math { pi }
import system { FakeLog, FakeStdout }

test "the drum has the textbook tones, and two of them come twice" {
  set_time_limit(120s)
  var stdout = FakeStdout.new()
  code = with Console = edit stdout, Log = FakeLog.new() { main() }
  expect code == 0

  output = stdout.out.utf8_lossy()
  tones = output.lines().filter(line => line.starts_with("value"))
  expect tones.size == 6

  step = pi / F64(side + 1)
  for i, (across, down) in [
    (1.0, 1.0),
    (1.0, 2.0),
    (2.0, 1.0),
    (2.0, 2.0),
    (1.0, 3.0),
    (3.0, 1.0),
  ] {
    value = 4.0 - 2.0 * (across * step).cos() - 2.0 * (down * step).cos()
    expect tones[i].starts_with("value {value.to_fixed(8)},")
  }
}
