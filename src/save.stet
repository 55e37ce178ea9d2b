// The file that keeps the progress from one game to the next. All the games that are open share it.
import bytes
import crc
import io
import settings
import ./progress { Progress }

pub data Damaged {}

pub type Save { folder: Path? }

pub fn Save.nowhere() -> Save { Save { folder: none } }

pub fn Save.locate() -> Save {
  Save {
    folder: settings.path("XDG_STATE_HOME/sunbeams")
      else settings.path("HOME/.local/state/sunbeams"),
  }
}

fn file_in(folder: Path) -> Path { "{folder}/save" }

pub fn Save.name(self) -> Text {
  @folder.map(folder => file_in(folder).display()) else "the save"
}

// The checksum finds damage without making each room, which would take too long.
fn encode(progress: Progress) -> List<u8> {
  body = bytes.encode(progress)
  concat([crc.crc32(0, body).be_bytes(), body])
}

fn decode(contents: [u8]) -> Progress {
  checksum = contents.be32(0) else fail Damaged {}
  body = contents[4..]
  if crc.crc32(0, body) != checksum { fail Damaged {} }
  bytes.try_decode<Progress>(body) else fail Damaged {}
}

pub fn Save.load(self) -> Progress {
  folder = @folder else return Progress()
  contents = io.read(file_in(folder)) catch io.Error { reason: :missing | :not_folder, .. } {
    return Progress()
  }

  decode(contents)
}

// Merges this game's progress and the file's, each into the other.
pub fn Save.sync(self, edit progress: Progress) {
  folder = @folder else return
  io.make_folders(folder)
  io.update(file_in(folder), contents => {
    if contents is some(saved) { progress.merge(decode(saved)) }
    encode(progress)
  })
}
