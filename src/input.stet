// Reads and checks the folder that the command is given. Anything wrong with it exits with 2.
import io
import ./boards { Board, board_count }
import ./bootloader
import ./command { Options, Stop }
import ./fleet { Fleet }
import ./image { Image }
import ./manifest { Manifest, SlotSize }

const manifest_name = "update.txt"
const fleet_name = "fleet.txt"

// The new images, in the order of `Board.all`. A board that has none has no contents.
pub data Images {
  described: [Image?; board_count] = [none; board_count],
  contents: [List<u8>; board_count] = [[], [], [], []],
}

// Each image fits, with its header page, in any slot that update.txt gives for its board.
pub spec fn fit_stated_slots(contents: [List<u8>; board_count]) -> Bool {
  last manifest.parse returned update and every at, stated in update.slot_sizes {
    if stated is some(slot_size) { contents[at].size + 256 <= slot_size }
  }
}

// Reads update.txt and its images, and then makes sure that `--out` isn't one of the inputs.
pub fn read_update(options: Options) -> (Manifest, Images) {
  folder = options.folder.path()
  update = read_manifest(folder)
  images = read_images(folder, update)
  if options.out is some(out) {
    refuse_to_overwrite_input(out.path(), folder, update, options.fleet)
  }

  (update, images)
}

pub fn read_fleet(options: Options) -> Fleet {
  folder = options.folder.path()
  bytes = io.read("{folder}/{fleet_name}") catch e { fail bad_input("{e}") }
  fleet.parse(bytes) catch e { fail bad_input("{fleet_name}: {e.message}") }
}

fn bad_input(message: Str) -> Stop { Stop { exit_code: 2, message } }

fn read_manifest(folder: Path) -> Manifest {
  text = io.read_text("{folder}/{manifest_name}") catch e { fail bad_input("{e}") }
  manifest.parse(text) catch e { fail bad_input("{manifest_name}: {e.message}") }
}

fn read_images(folder: Path, update: Manifest) -> Images {
  claim if succeeds {
    every at, new in update.new { result.described[at]?.version == new?.version }
  }

  claim if succeeds {
    every at, stated in update.slot_sizes {
      if stated is some(slot_size) { result.contents[at].size + 256 <= slot_size }
    }
  }

  var images = Images {}
  for at, listed in update.new {
    new = listed else continue
    path = image_path(folder, new.file)
    images.contents[at] = read_image(
      path,
      new.file,
      Board.all[at],
      update.slot_sizes[at],
    ) catch io.Error(e) {
      fail bad_input("{e}")
    }

    described =
      Image.describe(new.version, images.contents[at]) else fail bad_input("{new.file} is empty")
    images.described[at] = described
  }

  refuse_shared_image(folder, update)
  images
}

fn read_image(path: Path, file: Str, board: Board, stated: SlotSize?) -> List<u8> {
  // The first check spares reading a huge file. The second goes by the bytes that would be staged.
  if stated is not none and io.stat(path) is some(found) and found.kind is :file {
    refuse_if_too_large(file, found.size, board, stated)
  }

  contents = io.read(path, max_bytes: image.max_size)
  refuse_if_too_large(file, contents.size, board, stated)
  contents
}

fn refuse_if_too_large(file: Str, image_size: Int, board: Board, stated: SlotSize?) {
  claim fails == (stated is some(slot_size) and image_size + 256 > slot_size)

  slot_size = stated else return
  needed = i128(image_size) + bootloader.image_start  // A sparse file can have any size.
  if needed > slot_size {
    fail bad_input("{file} needs {needed} bytes, but {board}'s slot has {slot_size}")
  }
}

fn refuse_shared_image(folder: Path, update: Manifest) {
  for at, listed in update.new {
    first = listed else continue
    for later in at + 1..board_count {
      second = update.new[later] else continue
      if leads_to(image_path(folder, first.file), folder, second.file) {
        fail bad_input("{Board.all[at]} and {Board.all[later]} have the same image file")
      }
    }
  }
}

fn refuse_to_overwrite_input(out: Path, folder: Path, update: Manifest, has_fleet: Bool) {
  text_files: List<Text> = if has_fleet { [manifest_name, fleet_name] } else { [manifest_name] }
  for file in text_files + update.new.filter_map(new => new?.file) {
    if leads_to(out, folder, file) { fail bad_input("--out would overwrite {file}") }
  }
}

// Whether a path is this file in the folder, by its own name or through a link.
fn leads_to(path: Path, folder: Path, file: Str) -> Bool {
  io.is_same_file(path, image_path(folder, file)) catch io.Error(e) { fail bad_input("{e}") }
}

fn image_path(folder: Path, file: Str) -> Path {
  folder.inside(file) else fail bad_input("{manifest_name}: {file} isn't a name inside the folder")
}
