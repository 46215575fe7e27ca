import ./bench { at, bare, clocks, usual_rules }
import ./config { SourceSettings }
import ./sample { Layout, Sample }
import ./timeline { Clocks }

fn sources(names: [Str]) -> List<SourceSettings> {
  layout = Layout { value: "v" }
  names.map(name => SourceSettings { name, file: "{name}.json", layout, rules: usual_rules() })
}

// The mast sticks at 4 from the fourth minute, the camera writes once, and the hut never does.
fn station_after(minutes: Int) -> Station {
  var station = Station.new(clocks(0s))
  station.configure([
    QuantitySettings {
      name: "wind",
      unit: "km/h",
      tolerance: 3.0,
      sources: sources(["mast", "roof"]),
    },
    QuantitySettings { name: "smoke", sources: sources(["camera"]) },
    QuantitySettings { name: "humidity", sources: sources(["hut"]) },
  ])

  for minute in 1..=minutes {
    now = at(1m * minute)
    station.timeline.advance(clocks(now.instant))
    station.quantities[0].look(0, :found(bare(min(minute, 4), now)), now)
    station.quantities[0].look(1, :found(bare(minute, now)), now)
  }

  now = station.timeline.now()
  station.quantities[1].look(0, :found(Sample { ..bare(0, now), value: :text("no\u{1b}[2J") }), now)
  station.advance(clocks(now.instant + 12.5s))
  station
}

test "the tables give every reading its age, and every distrust its reason" {
  expect Report.of(station_after(15), true).tables() == """
    QUANTITY  READING  AGE   STATE     SOURCE
    wind      15 km/h  12s   live      roof (mast is distrusted)
    smoke     no�[2J   12s+  NOT LIVE  camera
    humidity  -        -     NOT LIVE  -

    SOURCE        READING  AGE     UPDATED  RHYTHM  STATE
    wind/mast     4 km/h   11m12s  12s ago  1m00s   DISTRUSTED (frozen)
    wind/roof     15 km/h  12s     12s ago  1m00s   trusted
    smoke/camera  no�[2J   12s+    12s ago  -       DISTRUSTED (silent)
    humidity/hut  -        -       never    -       DISTRUSTED (silent)

    wind/mast: its values were frozen for 11m00s, past its calm period of 10m00s; needs 3 good updates with new values
    smoke/camera: no update was seen for 15m00s; needs 3 good updates
    humidity/hut: no update was seen for 15m12s; needs 3 good updates

    """
}

test "a spare that's shown in place of a steady source says so" {
  expect Report.of(station_after(9), true).quantities[0].remarks
    == ["mast has stood still", "mast disagrees"]
}

test "the JSON has plain values, and says when it expires" {
  var report = Report.of(station_after(4), true)
  report.quantities.truncate(1)
  report.quantities[0].sources.truncate(1)
  reading = `{"value":4,"age_seconds":12.5,"measured_at":"2027-01-15T08:04:00.000Z",`
    + `"may_be_older":false}`
  expected = [
    `{"published_at":"2027-01-15T08:04:12.500Z","valid_until":"2027-01-15T08:04:27.500Z",`,
    `"is_watching":true,"quantities":[{"name":"wind","unit":"km/h","is_live":true,`,
    `"source":"mast","reading":READING,"remarks":[],"sources":[{"name":"mast","is_trusted":true,`,
    `"fault":null,"updates_needed":0,"reading":READING,"last_update_seconds":12.5,`,
    `"rhythm_seconds":60,"remarks":[]}]}]}`,
  ]
  expect report.json() == expected.join("").replace("READING", reading) + "\n"
  expect report.is_all_live() and not Report { ..report, is_watching: false }.is_all_live()
}

test "whatever dates a file and the machine have, each published time is RFC 3339" (drawn: Moment) {
  year_0 = Moment.from_seconds(-62_167_219_200)
  dates = [drawn, year_0 - 1us, year_0, at(0s).wall, Moment.from_seconds(253_402_300_799)]
  for (stamp, modified) in dates.flat_map(stamp => dates.map(modified => (stamp, modified))) {
    var station = Station.new(clocks(0s))
    station.configure([QuantitySettings { name: "wind", sources: sources(["mast"]) }])
    _ = station.look([[:found(Sample { ..bare(4, at(0s)), stamp, modified })]])
    for wall in dates {
      station.advance(Clocks { ..clocks(0s), wall })
      report = Report.of(station, true)
      expect report.quantities[0].reading?.age_seconds
        == max(at(0s).wall - min(stamp, modified), 0s)

      document = json.parse(report.json())
      wind = document.at("quantities").item(0)
      for written in [
        document.at("published_at"),
        document.at("valid_until"),
        wind.at("reading").at("measured_at"),
        wind.at("sources").item(0).at("reading").at("measured_at"),
      ] {
        expect time.parse(written.text()) is not none
      }
    }
  }
}
