// The folders that a command line names. A mistyped one is refused, and isn't taken for damage.
import io

pub type OperandError = no_folder(Text) | not_new(Text)

// Opens a folder that has to be there already.
pub fn open_folder(path: Path) -> io.Folder {
  io.Folder.open_to_read(path) catch io.Error { reason: :missing | :not_folder | :invalid, .. } {
    fail OperandError.no_folder("{path}")
  }
}
