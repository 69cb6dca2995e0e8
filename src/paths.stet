// Cuts a file's path or URL into its folder and its name. Both `/` and `\` end a folder.
import ./positions { without_positions }

// What a call has of its file. The folder depends on where the program was built or installed, and
// a URL's query on when.
pub fn file_name(path: Str) -> Text {
  (_, name) = cut_folder(path[..query_start(path.bytes)])
  without_positions(name)
}

// What's searched for a library's place. It begins with a slash, so that a place can match its
// first folder. The folders keep their numbers, since a marker may name a host's port, and unlike a
// call it keeps its query.
pub fn searchable(path: Str) -> Text {
  (folder, name) = cut_folder(path)
  "/{with_slashes(folder)}{without_positions(name)}"
}

pub fn with_slashes(path: Str) -> Text { path.replace("\\", "/") }

// The folder keeps the slash that ends it.
fn cut_folder(path: Str) -> (Str, Str) {
  end = max(path.find_last('/') else -1, path.find_last('\\') else -1) + 1
  (path[..end], path[end..])
}

// Outside a URL, a "?" just before a slash is part of a folder, as in `\\?\C:\shop`.
fn query_start(path: [u8]) -> Int {
  var at = path.find_or_end('?')
  scheme_end = path.find_bytes("://") else path.size
  while at < scheme_end and path[at..] is ['?', '/' | '\\', ..] {
    at += 1 + path[at + 1..].find_or_end('?')
  }

  at
}
