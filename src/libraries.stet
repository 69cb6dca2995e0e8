// Tells a library's frames from the application's own.
import ./calls
import ./paths { with_slashes }
import ./report { Frame }

// A function is a library's if its name begins with one of these.
const known_namespaces: List<Text> = [
  "java.", "javax.", "jdk.", "sun.", "kotlin.", "kotlinx.", "android.", "androidx.", "System.",
  "std::", "core::", "alloc::", "runtime.", "__libc_", "__GI_",
]

// Or if its file's path contains one of these.
const known_places: List<Text> = [
  "/node_modules/", "/node:", "/site-packages/", "/dist-packages/", "/lib/python", "/gems/",
  "/.cargo/registry/", "/rustc/", "/pkg/mod/", "/usr/include/", "/libc.so", "/libstdc++.so",
  "/ntdll.dll",
]

// An empty one would match every frame.
pub type Marker = Text where not it.is_empty(), "can't be empty"

// `extra` has the operator's markers, each of which is tried as a namespace and as a place.
pub data Libraries { extra: List<Marker> = [] }

pub fn Libraries.has(self, frame: Frame) -> Bool {
  // The application knows its own code better than a list of names can.
  if frame.library is some(is_library) { return is_library }

  // An address mustn't hide a namespace, as in "0x7f3a std::abort", or pass for a marker.
  function = calls.function_in(frame.function else "") else ""
  if known_namespaces.any(namespace => function.starts_with(namespace)) { return true }

  path = if frame.file is some(file) { paths.searchable(file) } else { "/" }
  known_places.any(place => path.contains(place))
    or @extra.any(marker => function.starts_with(marker) or path.contains(with_slashes(marker)))
}
