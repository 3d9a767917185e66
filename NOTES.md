# Notes

## Open questions
SPEC.md is a short brief, so these were decided here. The owner may want them otherwise.
- **How deep is too deep, and how much space is enough?** More than 8 layers, and 1 MiB for each
  shared layer. Both are options of the maintenance commands.
- **Does a restore point outlive its site?** Yes, so that a site dropped by mistake can be brought
  back. Its layers take up space until the point is dropped too.
- **What makes two additions identical?** The same bytes at the same path. The same bytes at two
  different paths are stored twice.
- **What does a site hold?** Regular files and folders. Modes, owners and times aren't kept, and an
  upload with a symbolic link or a device in it is refused.

## Rules that must always hold
1. Squashing or sharing never changes the listings or the files of any site or restore point.
2. A folder that I delete and create again never shows its old children.
3. A layer is removed only when no site or restore point uses it.
4. Sealing my changes does just what I asked, to my site alone. A restore point stays as I saved it.
5. A change happens whole or not at all, whatever crashes and whoever else is using the store, and
   once I'm told that it's done it stays done.
6. If the disk damages a file I'm told so, and I'm never given the wrong bytes.
