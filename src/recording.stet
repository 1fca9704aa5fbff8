// What one run of a test file printed:
//
//     $ a command
//     > a line of its output, exactly as it was printed
import ./expectation { Output }
import ./syntax

// A command has an output for each time that it was run, in order.
pub type Recording { outputs: Map<List<u8>, List<Output>> = Map() }

pub fn parse(contents: [u8]) -> Recording {
  var commands = List<([u8], Output)>()
  for at, whole_line in syntax.lines_with_endings(contents) {
    line = whole_line.strip_suffix("\n") else fail syntax.error_at(at, "the recording is cut short")
    if syntax.after_marker(line, '>') is some(printed) {
      if commands.is_empty() { fail syntax.error_at(at, "output needs a command above it") }
      commands[commands.size - 1].1.push(printed)
    } else if syntax.after_marker(syntax.without_suffix(line, "\r"), '$') is some(command) {
      commands.push((command, []))
    } else {
      fail syntax.error_at(at, `a line of a recording must begin with "$ " or "> "`)
    }
  }

  var recording = Recording {}
  for (command, output) in take commands {
    recording.outputs.get_or_insert(command, []).push(output)
  }

  recording
}

pub spec fn Recording.outputs_of(self, command: [u8]) -> [Output] {
  if @outputs.get(command) is some(outputs) { outputs } else { [] }
}

// Returns the output of a command that a test file runs `count` times, for the time at `index`.
// If the recording has it any other number of times, there's no telling which output is whose.
pub fn Recording.output(self, command: [u8], index: Size, count: Size) -> read Output? {
  require index < count

  outputs = try @outputs.get(command)
  if outputs.size == count { outputs[index] } else { none }
}
