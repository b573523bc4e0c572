// Opens the folders that the tests use.
import ./directory { Directory }

pub fn folder_at(path: Path) -> Directory { Directory.open_to_edit(path) }

// Most tests keep their grid here.
pub fn g() -> Directory { folder_at("g") }
