// The file that keeps the progress from one game to the next. All the games that are open share it.
import bytes
import crc
import io
import settings
import ./progress { Progress }

pub data Damaged {}

pub type Failure = damaged | disk(io.Error)

pub type Save {
  folder: Path?,
  // Why the latest sync failed, if it did.
  pub readonly failure: Failure? = none,
}

pub fn Save.nowhere() -> Save { Save { folder: none } }

pub fn Save.locate() -> Save {
  Save {
    folder: settings.path("XDG_STATE_HOME/sunbeams")
      else settings.path("HOME/.local/state/sunbeams"),
  }
}

fn file_in(folder: Path) -> Path { "{folder}/save" }

pub fn Save.name(self) -> Text {
  @folder.map(folder => file_in(folder).display()) else "the save"
}

// The checksum finds damage without making each room, which would take too long.
fn encode(progress: Progress) -> List<u8> {
  body = bytes.encode(progress)
  concat([crc.crc32(0, body).be_bytes(), body])
}

fn decode(contents: [u8]) -> Progress {
  checksum = contents.be32(0) else fail Damaged {}
  body = contents[4..]
  if crc.crc32(0, body) != checksum { fail Damaged {} }
  bytes.try_decode<Progress>(body) else fail Damaged {}
}

pub proof fn reads_back(progress: Progress) {
  claim decode(encode(progress)) returns loaded and loaded == progress
}

pub fn Save.load(self) -> Progress {
  folder = @folder else return Progress()
  contents = io.read(file_in(folder)) catch io.Error { reason: :missing | :not_folder, .. } {
    return Progress()
  }

  decode(contents)
}

pub fn Save.is_working(self) -> Bool { @folder is not none and @failure is none }

// Merges this game's progress and the file's, each into the other. The file also gets `change`,
// which is made after the merge and before any other game can save. `progress` doesn't get it.
pub fn Save.sync(
  edit self,
  edit progress: Progress,
  change: readonly fn(edit Progress),
  is_last: Bool = false,
) {
  folder = @folder else return

  // A game that was suspended halfway through its own save mustn't hold up every key of this one.
  // But the last sync gets no second try, so it waits its turn.
  wait = if is_last { forever } else if @failure is none { 2s } else { 20ms }
  @failure = none
  merge_with_file(folder, edit progress, change, wait) catch e {
    @failure = match e {
      Damaged(_) => :damaged
      io.Error(reason) => :disk(reason)
    }
  }
}

fn merge_with_file(
  folder: Path,
  edit progress: Progress,
  change: readonly fn(edit Progress),
  wait: Duration,
) {
  io.make_folders(folder)
  io.update(file_in(folder), wait: wait, contents => {
    if contents is some(saved) { progress.merge(decode(saved)) }

    // This may be run again, or its result not saved, so it changes a copy.
    var changed = copy progress
    change(edit changed)
    encode(changed)
  })
}
