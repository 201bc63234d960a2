// These tests run the real main on a simulated machine.
import server/scenarios { CommandResult, run_command, write_file }

with scenarios

// The stations are right above the earthquakes, so with these margins each window is the ten
// seconds after its earthquake.
const inputs = "--quakes quakes.csv --stations stations.csv --before 0s --after 9s"

const quakes_csv = """
  id,time,latitude,longitude,depth
  main,2020-01-01T00:00:00Z,10,20,0
  later,2020-01-01T00:01:00Z,10,20,0
  aftershock,2020-01-01T00:00:05Z,10,20,0
  """

const stations_csv = """
  network,station,location,band,latitude,longitude
  XX,ONE,00,BH,10,20
  XX,TWO,,BH,10,20
  """

fn with_tool(scene: fn()) {
  files: [(Str, [u8])] = [("quakes.csv", quakes_csv), ("stations.csv", stations_csv)]
  scenarios.run(main, autostart: false, files: files, scene)
}

test "the plan combines the windows that overlap" {
  with_tool(() => {
    expected = """
      XX.ONE.00.BH 2020-01-01T00:00:00.000000Z 2020-01-01T00:00:15.000000Z main aftershock
      XX.ONE.00.BH 2020-01-01T00:01:00.000000Z 2020-01-01T00:01:10.000000Z later
      XX.TWO..BH 2020-01-01T00:00:00.000000Z 2020-01-01T00:00:15.000000Z main aftershock
      XX.TWO..BH 2020-01-01T00:01:00.000000Z 2020-01-01T00:01:10.000000Z later
      """
    expect run_command("plan {inputs}") == CommandResult { stdout: "{expected}\n" }
  })
}

test "a mistake in a list is reported with its place" {
  with_tool(() => {
    write_file("quakes.csv", quakes_csv.replace("10,20", "100,20"))
    stderr = "quakepatch: --quakes: latitude: must be from -90 to 90, on line 2\n"
    expect run_command("plan {inputs}") == CommandResult { exit_code: 2, stderr }
  })
}
