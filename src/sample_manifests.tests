// Manifests for tests, as the program wrote them before it could resume. They're of XX.ONE..BH, and
// their windows are two seconds long, from a second after the start of 2020.
import json
import ./catalog { Station }

pub fn station_one(directions: Str = "ZNE") -> Station {
  Station {
    network: "XX",
    station: "ONE",
    location: "",
    band: "BH",
    directions,
    latitude: 0.0,
    longitude: 0.0,
  }
}

pub fn time_at(second: Int) -> Text { "2020-01-01T00:00:{second.zero_pad(2)}.000000Z" }

fn for_each_channel(template: Str) -> Text {
  ["BHZ", "BHN", "BHE"].map(code => template.replace("CHANNEL", code)).join(",")
}

fn manifest_text(quake: Str, second: Int, lists: Str) -> Text {
  head = `"quake": "QUAKE", "station": "XX.ONE..BH", "start": "START", "end": "END"`
  text = "\{{head.replace("QUAKE", quake)}, {lists}}"
  json.pretty(text.replace("START", time_at(second)).replace("END", time_at(second + 2))) + "\n"
}

// It has two rows from the archive.
pub fn whole_manifest(quake: Str, second: Int, archive: Str = "a", troubles: Str = "") -> Text {
  column = `{"channel": "CHANNEL", "instrument": {"sensor": "STS-2", "scale": 1500, `
    + `"scale_frequency": 1, "units": "m/s", "azimuth": 0, "dip": 0, "depth": 0}, `
    + `"sources": [{"archive": "ARCHIVE", "first_row": 0, "rows": 2, "start": "START"}]}`
  lists = `"sets": [{"file": "XX.ONE..BH.1.csv", "start": "START", "sample_rate": 1, "rows": 2, `
    + `"columns": [COLUMNS]}], "holes": [], "refused": [], "troubles": [TROUBLES]`
  columns = for_each_channel(column.replace("ARCHIVE", archive))
  manifest_text(quake, second, lists.replace("COLUMNS", columns).replace("TROUBLES", troubles))
}

pub fn empty_manifest(quake: Str, second: Int) -> Text {
  holes = for_each_channel(`{"channel": "CHANNEL", "start": "START", "end": "END"}`)
  lists = `"sets": [], "holes": [HOLES], "refused": [], "troubles": []`
  manifest_text(quake, second, lists.replace("HOLES", holes))
}

// The rows of `whole_manifest`'s set.
pub fn two_rows(second: Int) -> Text {
  "time,BHZ,BHN,BHE\n{time_at(second)},7,7,7\n{time_at(second + 1)},8,8,8\n"
}
