// Writes out a file that's made from the table: the statements, or a CSV file.
import io
import ./outcome { Outcome, Refusal, cant_save }
import ./storage { SheetFile, longest_wait }

// This guards the table's file with less than `CsvFile.check_apart_from` does. There are no
// statements without rows, so that file exists and can be compared. And their path comes from the
// command line, where it may name a device, or a link to a file that's yet to be made.
pub fn save_statements(path: Path, table: SheetFile, pages: Str) -> Outcome {
  is_table = io.is_same_file(path, table.path) catch error { return :refused(refusal_for(error)) }
  if is_table {
    return :refused(:badly_written("The statements can't be saved over the table."))
  }

  save(path, pages, may_replace: true)
}

// The caller has made sure that this isn't the table's own file.
pub fn save(path: Path, text: Str, may_replace: Bool) -> Outcome {
  earlier = io.stat(path) catch error { return :refused(refusal_for(error)) }
  {
    if may_replace { io.save(path, text) } else { io.save_new(path, text, wait: longest_wait) }
  } catch error {
    return look_back(error, path, earlier, text)
  }

  :saved
}

// An error doesn't say whether it came before the file was replaced. `SheetFile.look_back` goes by
// the contents alone, but here the earlier file may have had the same text, so it has to be another
// file too. And nobody builds on what's written out, so any other text isn't this save's.
fn look_back(error: io.Error, path: Path, earlier: io.Stat?, text: Str) -> Outcome {
  refusal = refusal_for(error)
  if refusal is :badly_written(_) { return :refused(refusal) }
  file_name = "{path.display()}"
  is_written = {
    io.stat(path) is some(now)
      and not (earlier is some(was) and was.is_same_file(now))
      and io.read(path) == text.bytes
  } catch _ {
    return :in_doubt(file_name)
  }

  if is_written { :saved_despite_error(file_name) } else { :refused(refusal) }
}

// Tells a fault in the file's name from one in the disk.
pub fn refusal_for(error: io.Error) -> Refusal {
  match error.reason {
    :missing | :exists | :denied | :read_only | :invalid | :not_folder | :is_folder | :not_file =>
      :badly_written(cant_save(error))
    else => :failed(cant_save(error))
  }
}
