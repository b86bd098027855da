import /src/events { Event, TestResult }
import /src/parser { Exit }
import /tap { Ending, Reader }

// Returns every event of the output, its report and its verdict.
pub fn read_all(output: [u8], exit: Exit = :code(0)) -> Ending {
  var reader = Reader.new()
  events = reader.push(output)
  ending = reader.finish(exit)
  Ending { ..ending, events: events + ending.events }
}

pub fn verdict(output: Str, exit: Exit = :code(0)) -> Text { "{read_all(output, exit).verdict}" }

pub fn report(output: Str, exit: Exit = :code(0)) -> Text { "{read_all(output, exit).report}" }

pub fn results(output: [u8]) -> List<TestResult> {
  read_all(output).events.filter_map(event => if event is :result(found) { found } else { none })
}

// The same as `read_all`, for output that's pushed this many bytes at a time.
pub fn read_in_chunks(output: [u8], size: Int) -> Ending {
  var reader = Reader.new(), events = List<Event>()
  for chunk in output.chunks(size) { events.append(reader.push(chunk)) }
  ending = reader.finish(:code(0))
  Ending { ..ending, events: events + ending.events }
}
