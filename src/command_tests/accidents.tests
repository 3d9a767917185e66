// What the tests do to a store's disk, and what the program says when it finds that.
import server/scenarios { main_host, read_file_bytes, remove_file, write_file }

// Flips a bit of the file, or cuts the file short there.
pub fn damage(path: Str, position: Int, is_cut: Bool) {
  var contents = read_file_bytes(path) else panic("there's no {path}")
  at = position % contents.size
  if is_cut { contents.truncate(at) } else { contents[at] ^= 1 }
  write_file(path, contents)
}

// This leaves the layer's index intact.
pub fn damage_last_byte(id: Str) {
  contents = read_file_bytes("s/layers/{id}") else panic("there's no layer {id}")
  damage("s/layers/{id}", contents.size - 1, false)
}

pub fn deny(id: Str) {
  main_host().edit_disk((edit disk) => disk.denied.push("s/layers/{id}"))
}

pub type Fate = intact | flipped | overwritten | lost | unreadable

pub fn befall(id: Str, fate: Fate) {
  match fate {
    :intact => {}
    :flipped => damage_last_byte(id)
    :overwritten => write_file("s/layers/{id}", "junk\n")
    :lost => remove_file("s/layers/{id}")
    :unreadable => deny(id)
  }
}

pub fn leave_free(bytes: Int) {
  main_host().edit_disk((edit disk) => { disk.free_bytes = bytes })
}

// What a step says on standard error when it has met a damaged layer.
pub fn damage_report(id: Str, left_out: [Str]) -> Text {
  "sitestore: layer {id} is damaged or missing\n"
    + left_out.map(name => "sitestore: left out {name}\n").join("")
}

pub fn mend_report(id: Str) -> Text {
  "sitestore: layer {id} was damaged or missing, and has been mended\n"
}
