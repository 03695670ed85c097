// The patterns of `--keep-name`, in which only `*` is special.
import glob

pub type Pattern { wildcard: Text }

// To glob, a backslash and a question mark are special too.
pub fn Pattern.new(text: Str) -> Pattern {
  Pattern { wildcard: text.replace("\\", "\\\\").replace("?", "\\?") }
}

pub fn Pattern.matches(self, name: Str) -> Bool { glob.matches_wildcard(@wildcard, name) }
