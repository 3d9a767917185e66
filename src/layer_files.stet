// How a layer is kept in its file:
//
//     the size of the index, in 8 bytes
//     the index, which has the entries in order of their paths
//     the bytes of each file, in the same order
//
// The layer's id is the digest of the index, and the index has the digest of each file, so the id
// vouches for every byte.
import bytes { Bytes }
import io
import sha256
import ./catalogs { LayerId }
import ./layers { Content, Digest, Entries, Entry, Layer }

data Row { path: Text, entry: Entry }
data Index { rows: List<Row> }
Index is Bytes { is_saved = true }

const header_size = 8

fn index_of(layer: Layer) -> Index {
  var rows = layer.entries.map((path, entry) => Row { path, entry })
  rows.sort_by(row => row.path[..])
  Index { rows }
}

pub fn id_of(layer: Layer) -> LayerId { sha256.sha256(bytes.encode(index_of(layer))) }

// Passes the layer's file to `add`. `add_file` has to do that with each file that it's asked for.
pub fn write<E>(
  layer: Layer,
  add: fn([u8]) fails io.Error,
  add_file: fn(Str, Content) fails E | io.Error,
) {
  index = index_of(layer)
  encoded = bytes.encode(index)
  add(u64(encoded.size).le_bytes())
  add(encoded)
  for row in index.rows {
    if row.entry is :file(content) { add_file(row.path, content) }
  }
}

// A layer that was read from its file, and for each entry in turn, where its bytes begin there.
pub data Loaded { layer: Layer, offsets: List<Size> }

// Returns each of a loaded layer's files, with its offset.
pub fn files(layer: Layer, offsets: [Size]) -> List<(Content, Size)> {
  var found = List<(Content, Size)>()
  for at, offset in offsets {
    if layer.entries.value_at(at) is :file(content) { found.push((content, offset)) }
  }

  found
}

// Returns none if the index is damaged.
pub fn read_index(file: io.File, id: LayerId) -> Loaded? {
  header = try file.read_exact(0, header_size)
  index_size = try Size.of(try header.le64(0))

  // A damaged size could take in the files' bytes too, so a large index is checked before it's
  // held.
  if index_size > 1 << 20 and pass_on(file, header_size, index_size, _ => {}).digest != id {
    return none
  }

  encoded = try file.read_exact(header_size, index_size)
  if sha256.sha256(encoded) != id { return none }

  index = try bytes.try_decode<Index>(encoded)
  var entries = Entries(), offsets = List<Size>(), offset = header_size + index_size
  for row in take index.rows {
    offsets.push(offset)
    if row.entry is :file(content) { offset += content.size }
    if entries.put(row.path, row.entry) is not none { return none }
  }

  Loaded { layer: try Layer.of(entries), offsets }
}

// Passes up to `max_bytes` of the file to `add`, and returns what they were.
pub fn pass_on<E>(
  file: io.File,
  offset: Size,
  max_bytes: Size,
  add: fn([u8]) fails E | io.Error,
) -> Content {
  var hash = sha256.Sha256.new()
  file.read_with(offset, max_bytes, chunk => {
    hash.add(chunk)
    add(chunk)
  })

  Content { digest: hash.digest(), size: hash.size() }
}

const block_size = 1 << 16

// Passes on a file of any size, but no byte that isn't `content`'s. Returns whether all of it was
// right. Nothing is passed on unless the whole file was right just before.
pub fn pass_on_checked(
  file: io.File,
  offset: Size,
  content: Content,
  add: fn([u8]) fails io.Error,
) -> Bool {
  // The first reading notes the digest of the bytes so far, at the end of each block.
  var first = sha256.Sha256.new(), digests = List<Digest>()
  while first.size() < content.size {
    first.add(read_block(file, offset, content, first.size()) else return false)
    digests.push(first.digest())
  }

  if first.digest() != content.digest { return false }

  // The second may get other bytes from the disk.
  var second = sha256.Sha256.new()
  for digest in digests {
    block = read_block(file, offset, content, second.size()) else return false
    second.add(block)
    if second.digest() != digest { return false }
    add(block)
  }

  true
}

// Returns the block that follows the first `done` bytes of `content`, or none if it's cut short.
fn read_block(file: io.File, offset: Size, content: Content, done: Int) -> List<u8>? {
  file.read_exact(offset + done, min(block_size, content.size - done))
}
