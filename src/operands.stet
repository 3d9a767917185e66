// The folders that a command line names. A mistyped one is refused, and isn't taken for damage.
import io

pub type OperandError = no_folder(Text) | not_new(Text)

// Opens a folder that has to be there already.
pub fn open_folder(path: Path) -> io.Folder {
  io.Folder.open_to_read(path) catch io.Error { reason: :missing | :not_folder | :invalid, .. } {
    fail OperandError.no_folder("{path}")
  }
}

// Refuses just the paths that `open_folder` does, for a caller that opens the folder its own way.
pub fn require_folder(path: Path) { _folder = open_folder(path) }
