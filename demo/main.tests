import system { FakeLog, FakeStdout }

test "every phone hears nearly all the sound, and spends its time on the layer that fits" {
  set_time_limit(120s)
  var stdout = FakeStdout.new()
  code = with Console = edit stdout, Log = FakeLog.new() { main() }
  expect code == 0
  expect stdout.out.utf8_lossy().lines().last_items(6) == [
    "school, 2000k        heard 100.0% of the sound; 3 s at sound, 2 s at picture, 595 s at detail; 0 repairs",
    "market, 1200k, noisy heard 100.0% of the sound; 2 s at sound, 2 s at picture, 596 s at detail; 5856 repairs",
    "clinic, 700k         heard 99.7% of the sound; 2 s at sound, 563 s at picture, 35 s at detail; 875 repairs",
    "farm, 300k           heard 98.8% of the sound; 11 s at sound, 575 s at picture, 14 s at detail; 1131 repairs",
    "hamlet, 60k          heard 98.7% of the sound; 586 s at sound, 14 s at picture, 0 s at detail; 287 repairs",
    "bus, 0 to 1500k      heard 99.3% of the sound; 47 s at sound, 50 s at picture, 503 s at detail; 427 repairs",
  ]
}
