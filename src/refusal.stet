// The reasons for which a command declines what it was asked, or can't finish it.
import ./layout

pub type Refusal =
  | not_storable(path: Text)
  | too_large
  | no_such_volume(number: Int)
  | no_such_file(path: Text)
  | no_such_folder(path: Text)
  | no_such_path(path: Text)
  | contradicted(path: Text)
  | would_leak(path: Text, other: Text)
  | no_files
  | wrong_contents(path: Text)
  | wrong_padding(path: Text)
  | damaged_image
  | halves_dont_fit(missing_blocks: Int)
  | unreadable(block: Int, path: Text, cause: Text)
  | unfinished
  | cut_short(cause: Text)
  | report_lost(cause: Text)

pub fn Refusal.message(self) -> Text {
  match self {
    :not_storable(path) => "{path} is neither a regular file nor a folder"
    :too_large => "a volume can't have more than {layout.max_blocks} blocks"
    :no_such_volume(number) => "the image has no volume {number}"
    :no_such_file(path) => "the volume has no file {path}"
    :no_such_folder(path) => "the volume has no folder {path}"
    :no_such_path(path) => "the volume has no file or folder {path}"
    :contradicted(path) => "{path} is both handed over and held back"
    :would_leak(path, other) => "{path} is held back, but the client would get it as {other}"
    :no_files => "the client would get no files"
    :wrong_contents(path) => "the contents of {path} don't match their checksum"
    :wrong_padding(path) => {
      "the volume is damaged: the last block of {path} isn't padded with zeros"
    }
    :damaged_image => "the image is damaged"
    :unreadable(block, path, cause) => {
      "block {block}, of {path}, has to move but can't be read: {cause}"
    }
    :unfinished => "a split was interrupted: finish it with `volsplit resume`"
    :cut_short(cause) => "{cause}. Once that's mended, run `volsplit resume`"
    :report_lost(cause) => "the split is done, but its report wasn't printed: {cause}"
    :halves_dont_fit(missing) => {
      "the halves don't both fit: they need {missing.with_noun("more block", "more blocks")}"
    }
  }
}
