// The files of a run on the simulated machine, for the tests of main.
import json
import server/scenarios { main_host, peer_address, write_file }

pub fn list_archives(names: [Str]) {
  entries =
    names.map(name => json.object().put("name", name).put("url", peer_address(name)).finish())
  write_file("archives.json", "[{entries.join(",")}]")
}

// Everything in `out`, even if it's hidden. A folder's name ends in a slash.
pub fn contents() -> Map<Text, List<u8>> {
  main_host().edit_disk(disk => {
    var found = Map<Text, List<u8>>()
    for path, bytes in disk.files { found[path] = bytes }
    for path, _ in disk.folders { found["{path}/"] = [] }
    found.retain((path, _) => path.starts_with("out/"))
    found
  })
}
