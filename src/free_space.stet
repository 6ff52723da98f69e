// The store lets the operator's writes use its reserve, which is there for rejections. So its
// names, registrars and codes are refused while the disk is short, well before the store turns to
// the reserve.
import error
import settings
import system { Path }
import unix { DiskSpace, FileInfo }

const setting: Literal = "KEEP_FREE_MB"
const megabyte = 1_000_000

pub data KeepFree { megabytes: Int, folders: List<Path> }

pub fn from_settings() -> KeepFree {
  data = settings.path("DATA") else "data"

  // The journal is in the data folder and the tables are in store/, which may be linked to another
  // disk. Each has a reserve.
  KeepFree { megabytes: settings.int(setting, 0) else 1000, folders: [data, "{data}/store"] }
}

pub fn require_room() {
  keep = settings.Given<KeepFree>.get()
  if keep.megabytes == 0 { return }
  for folder in keep.folders {
    match FileInfo.disk_space(folder) {
      :ok(space) => if is_short(space, keep.megabytes) {
        fail error.new(507, "the disk has less than {setting} free", code: "full")
      }
      :failed(:unsupported) => {}
      :failed(cause) => fail cause.at_disk("the disk's free space couldn't be read for {setting}")
    }
  }
}

// Whether a line of the log is about a failure of `require_room`. The log's limit lets those
// through, so each of that function's messages has to name the setting.
pub fn is_own_failure(log_line: Str) -> Bool { log_line.contains(setting) }

// A disk that doesn't report its space says that its size is 0.
fn is_short(space: DiskSpace, megabytes: Int) -> Bool {
  space.total > 0 and space.available / megabyte < megabytes
}
