import system { FakeDisk }

test "a file that changes after the scan isn't sealed"
    with Fs, Disk, FileInfo, FileControl = FakeDisk.new() {
  io.make_folders("upload")
  io.save("upload/page", "first")
  upload = io.Folder.open_to_read("upload")
  :file(content) = scan(upload, []).entries["page"] else panic("it's a file")
  pass_on(upload, "page", content, _ => {})

  io.save("upload/page", each("other", "first and more", ""))
  expect pass_on(upload, "page", content, _ => {}) fails UploadError.changed("page")
}

test "an upload that's removed while its seal waits has changed"
    with Fs, Disk, FileInfo, FileControl = FakeDisk.new() {
  io.make_folders("upload")
  upload = io.Folder.open_to_read("upload")
  io.remove("upload")
  expect scan(upload, []) fails UploadError.changed("")
}
