// A crash report, as an application sends it in JSON.
import json { Json }
import ./version { Version }

pub type ErrorType = Text where 1 <= it.size <= 1_024

// One call in a stack.
pub data Frame is Json {
  function: Text? = none,
  file: Text? = none,  // The source file, or else the binary.
  line: Int? = none,
  address: Text? = none,
  library: Bool? = none,  // Whether it's a library's code, if the sender knows.
}

pub data Report is Json {
  error: ErrorType,
  version: Version,
  stack: List<Frame>,  // The call that crashed comes first.
}
