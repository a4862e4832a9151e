// The state of the interface, and what the user can do to it.
import ./grid { Grid }
import ./sheet { Sheet }
import ./storage

pub data App { file: Path, table: Grid }

pub fn App.open(take file: Path) -> App {
  figures = storage.load(file) else Sheet.empty()
  App { file, table: Grid.of(figures) }
}
