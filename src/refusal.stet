// The reasons for which a command declines to do what it was asked.
import ./layout

pub type Refusal = not_storable(path: Text) | too_large

pub fn Refusal.message(self) -> Text {
  match self {
    :not_storable(path) => "{path} is neither a regular file nor a folder"
    :too_large => "a volume can't have more than {layout.max_blocks} blocks"
  }
}
