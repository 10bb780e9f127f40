// Reads the travel table and the cover file, which the firm may edit while the watcher runs.
import io
import ./board { SharedBoard }
import ./cover { Cover }
import ./roster { Roster }
import ./travel { TravelTable }
import ./warnings

// A cover file may name only these courts, and the people on this roster.
pub data TableFiles {
  travel_file: Path,
  cover_file: Path?,
  court_names: List<Text>,
  roster: Roster,
}

pub fn TableFiles.read_travel(self) -> TravelTable { travel.parse(io.read_text(@travel_file)) }

pub fn TableFiles.read_cover(self) -> Cover {
  file = @cover_file else return Cover {}
  cover.parse(io.read_text(file), @court_names, @roster)
}

// Gives the board each table as it now stands. A slip in one mustn't end the watch.
pub fn TableFiles.reload(self) {
  claim TableFiles.read_travel called and TableFiles.read_cover called

  // The board gets just what the files hold, and gets each table that can be read.
  claim before SharedBoard.set_travel(given) {
    any io.read_text(path, _) returned text {
      path == @travel_file and travel.parse(text) returns parsed and identical(parsed, given)
    }
  }

  claim before SharedBoard.set_cover(given) {
    if @cover_file is some(file) {
      any io.read_text(path, _) returned text {
        path == file
          and cover.parse(text, @court_names, @roster) returns parsed
          and identical(parsed, given)
      }
    } else {
      given.colleagues.is_empty()
    }
  }

  claim after travel.parse(_) returned _ { SharedBoard.set_travel called }
  claim after cover.parse(_, _, _) returned _ { SharedBoard.set_cover called }

  SharedBoard.set_travel(@read_travel()) catch e {
    warnings.keeping_last_good("travel table", "{e}")
  }

  SharedBoard.set_cover(@read_cover()) catch e { warnings.keeping_last_good("cover file", "{e}") }
}
