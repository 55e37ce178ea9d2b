// The file that keeps the progress from one game to the next. All the games that are open share it.
import bytes
import crc
import io
import settings
import ./game { Game }
import ./progress { Change, Progress }
import ./puzzle { RoomNumber }

pub data Damaged {}

pub type Failure = damaged | disk(io.Error)

pub type Save {
  folder: Path?,
  // Why the latest sync failed, if it did.
  pub readonly failure: Failure? = none,
}

pub fn Save.nowhere() -> Save { Save { folder: none } }

pub fn Save.locate() -> Save {
  Save {
    folder: settings.path("XDG_STATE_HOME/sunbeams")
      else settings.path("HOME/.local/state/sunbeams"),
  }
}

fn file_in(folder: Path) -> Path { "{folder}/save" }

pub fn Save.name(self) -> Text {
  @folder.map(folder => file_in(folder).display()) else "the save"
}

// The checksum finds damage without making each room, which would take too long.
fn encode(progress: Progress) -> List<u8> {
  body = bytes.encode(progress)
  concat([crc.crc32(0, body).be_bytes(), body])
}

fn decode(contents: [u8]) -> Progress {
  checksum = contents.be32(0) else fail Damaged {}
  body = contents[4..]
  if crc.crc32(0, body) != checksum { fail Damaged {} }
  bytes.try_decode<Progress>(body) else fail Damaged {}
}

pub proof fn reads_back(progress: Progress) {
  claim decode(encode(progress)) returns loaded and loaded == progress
}

pub fn Save.load(self) -> Progress {
  folder = @folder else return Progress()
  contents = io.read(file_in(folder)) catch io.Error { reason: :missing | :not_folder, .. } {
    return Progress()
  }

  decode(contents)
}

pub fn Save.is_working(self) -> Bool { @folder is not none and @failure is none }

pub type Outcome =
  | saved   // The file and the progress are the same, and both have the change.
  | behind  // They're the same, but without it, since another game has changed the room.
  | failed  // Nothing was saved, and the progress doesn't have the change.

// Merges the progress and the file, each into the other. If the room then stands as it's shown,
// both get the change.
pub fn Save.sync(
  edit self,
  edit progress: Progress,
  shown: Game,
  change: read Change? = none,
  is_last: Bool = false,
) -> Outcome {
  claim if result is :behind { @is_working() and not progress.agrees_with(shown) }
  claim every number: RoomNumber {
    progress.entry(number).score.is_no_worse_than((old progress).entry(number).score)
  }

  folder = @folder else return :failed

  // A game that was suspended halfway through its own save mustn't hold up every key of this one.
  // But the last sync gets no second try, so it waits its turn.
  wait = if is_last { forever } else if @failure is none { 2s } else { 20ms }
  @failure = none
  sync_with_file(folder, edit progress, shown, change, wait) catch e {
    @failure = match e {
      Damaged(_) => :damaged
      io.Error(reason) => :disk(reason)
    }

    :failed
  }
}

fn sync_with_file(
  folder: Path,
  edit progress: Progress,
  shown: Game,
  change: read Change?,
  wait: Duration,
) -> Outcome {
  io.make_folders(folder)

  // Looking and saving are one step, so that no other game's turn can come between them. That step
  // may be run again, or fail to write, so the change waits in a copy until it's on the disk.
  var changed: Progress? = none
  io.update(file_in(folder), wait: wait, contents => {
    if contents is some(saved) { progress.take_in(decode(saved), shown) }
    changed = progress.after(change, shown)
    encode(changed else progress)
  })

  progress = take changed else return :behind
  :saved
}
