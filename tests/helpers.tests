import /src/events { Event, Excerpt, TestResult }
import /src/verdict { Exit }
import /tap { Ending, Reader }

// Pushes each chunk, and returns every event of the output, its report and its verdict.
pub fn read_chunks(chunks: [[u8]], exit: Exit = :code(0)) -> Ending {
  var reader = Reader.new(), events = List<Event>()
  for chunk in chunks { events.append(reader.push(chunk)) }
  ending = reader.finish(exit)
  Ending { ..ending, events: events + ending.events }
}

pub fn read_all(output: [u8], exit: Exit = :code(0)) -> Ending { read_chunks([output], exit) }

pub fn read_in_chunks(output: [u8], size: Int) -> Ending { read_chunks(output.chunks(size).list()) }

pub fn verdict(output: Str, exit: Exit = :code(0)) -> Text { "{read_all(output, exit).verdict}" }

pub fn report(output: Str, exit: Exit = :code(0)) -> Text { "{read_all(output, exit).report}" }

pub fn results(output: [u8]) -> List<TestResult> {
  read_all(output).events.filter_map(event => if event is :result(found) { found } else { none })
}

pub fn strays(output: [u8]) -> List<Excerpt> {
  read_all(output).events.filter_map(event => if event is :stray(stray) { stray } else { none })
}

pub type Label = description | number

// Lists each result's label and outcome, after a `>` for each subtest that it's in.
pub fn outline(output: [u8], label: Label = :description) -> Text {
  lines = results(output).map(each => {
    name = if label == :number { "{each.number}" } else { each.description }
    "{">".repeat(each.depth)}{name} {each.outcome.name}"
  })

  lines.join(", ")
}
