// These tests run the real main on a simulated machine.
import server/scenarios { run_command }
import ./fixtures { date }
import ./station_file

fn with_tool(scene: fn()) { scenarios.run(main, autostart: false, scene) }

test "the sample is a complete station file that its seed repeats" with scenarios {
  with_tool(() => {
    text = run_command("sample").stdout
    station = station_file.parse(text, :us)
    expect station.last_date() == date("2026-12-31")
    expect station.days.size == 21_915
    expect station.days.all(day => day.high is not none and day.low is not none)
    expect run_command("sample --seed 1").stdout == text
    expect run_command("sample --seed 2").stdout != text
  })
}
