// How the catalog is kept in its file: the SHA-256 digest of its encoding, and then that encoding.
import bytes
import io
import sha256
import ./catalogs { Catalog }
import ./stores { StoreError }

const checksum_size = 32

pub fn load_catalog(folder: io.Folder) -> Catalog {
  saved = folder.read("catalog") catch io.Error { reason: :missing, .. } {
    fail StoreError.not_a_store
  }

  body = saved.slice(checksum_size, saved.size) else fail StoreError.damaged_catalog
  if not saved.starts_with(sha256.sha256(body)) { fail StoreError.damaged_catalog }
  bytes.try_decode<Catalog>(body) else fail StoreError.damaged_catalog
}

pub fn save_catalog(folder: io.Folder, catalog: Catalog) {
  claim if succeeds { io.Folder.save(_, "catalog", durable: true) returned _ }

  body = bytes.encode(catalog)
  folder.save("catalog", concat([sha256.sha256(body), body]))
}
