// Which folder a run's board is in. A path can come to lead to another board, so a run opens its
// folder as early as it can, and keeps to that one wherever it's moved.
import io

// A folder that couldn't be opened at the start is left until the inputs have been checked. So an
// invalid input makes no folder, and is reported ahead of a fault in the folder.
pub type BoardFolder = opened(io.Folder) | left_until_later(Path)

// Opens the folder if it's there already.
pub fn find(take path: Path) -> BoardFolder {
  {
    // `open_or_create` also syncs the folder's name, in case the run that made it was killed first.
    if io.exists(path) { return :opened(io.Folder.open_or_create(path)) }
  } catch _ {}  // `open` tries again, and reports it if it still fails.

  :left_until_later(path)
}

// Returns the folder that was found, or else opens or makes the one that the path leads to now.
pub fn BoardFolder.open(take self) -> io.Folder {
  match take self {
    :opened(folder) => folder
    :left_until_later(path) => io.Folder.open_or_create(path)
  }
}
