// A crash report, as an application sends it in JSON.
import format { Coded }
import json { Json }
import ./version { Version }

// How many of its innermost frames a report always keeps, for an example to show.
pub const max_frames_shown = 50

pub type ErrorType = Text where 1 <= it.size <= 1_024

// One call in a stack.
pub data Frame is Json {
  function: Text? = none,
  file: Text? = none,  // The source file, or else the binary.
  line: Int? = none,
  address: Text? = none,
  library: Bool? = none,  // Whether it's a library's code, if the sender knows.
}

pub data Report is Json { error: ErrorType, version: Version, stack: Stack }

// In JSON it's just a list of frames.
pub data Stack {
  frames: List<Frame>,  // The call that crashed comes first.
  omitted: Size = 0,    // How many more frames were sent, which had no function and no file.
}

pub Stack is Json {
  fn put_to(self, edit out: json.Out, levels: format.Levels) {
    Coded.put_to<List<Frame>, json.Format>(
      @frames + List.filled(@omitted, Frame {}),
      edit out,
      levels,
    )
  }

  // A frame takes 32 times the memory of "{},", so those that can't name a call aren't all kept.
  fn get_from<I: format.Reader of json.In>(edit input: I, levels: format.Levels) -> Stack? {
    _ = try input.begin_list()
    var stack = Stack { frames: [] }
    while try input.more_items(stack.frames.size + stack.omitted) {
      frame = try Frame.get_from(edit input, levels)
      if stack.frames.size >= max_frames_shown and frame.function is none and frame.file is none {
        stack.omitted += 1
      } else {
        stack.frames.push(frame)
      }
    }

    stack
  }
}
