// Checks that no shape of grammar makes the built package crawl. Each limit is on CPU time, and is
// several times what the work takes.
import completer { TextCompleter, TextGrammar }
import tasks

fn confirm(holds: Bool, what: Str) {
  if not holds { panic("wrong: {what}") }
}

type Tally { stopped_count: Size = 0 }

fn Tally.limit<E: Copy>(edit self, title: Str, cpu: Duration, run: fn() fails E) fails E {
  started = Clock.monotonic()
  tasks.isolated(
    limits: tasks.Limits { cpu: :total(cpu) },
    () => run(),
  ) catch tasks.StopReport(report) {
    Console.print("{title}: STOPPED: {report}")
    @stopped_count += 1
    return
  }

  Console.print("{title}: {Clock.monotonic() - started}")
}

fn fed(grammar: TextGrammar, text: Str) -> TextCompleter {
  var input = TextCompleter.new(grammar)
  input.feed(text)
  input
}

// Writes a piece many times, with its own number for N.
fn numbered(count: Size, piece: Str) -> Text {
  List.filled_by(count, i => piece.replace("N", "{i}")).join("")
}

const field = ` ("setting_N" "=" number)?`
const line = "setting_N=1\n"

fn settings(rules: Str) -> TextGrammar {
  TextGrammar.new(rules, [("number", "0")], [("number", `\d+`)], [`\s+`])
}

fn feed_fields(edit tally: Tally) {
  row = settings("s =" + numbered(2000, field))
  tally.limit("a row of 2,000 optional fields", 1s, () => {
    fed(row, numbered(2000, line)).finish()

    var input = fed(row, "setting_1998=1\nsetting_1")
    confirm(input.ending() == "999=0", "only the last field is left")
    input.feed("0") catch refusal { return confirm(refusal == :unexpected(24), "the offset") }
    panic("0 is refused")
  })

  records = settings(`s = ("{" fields "}")*  fields =` + numbered(200, field))
  tally.limit("a megabyte of records with 200 optional fields", 1s, () => {
    fed(records, "\{{numbered(200, line)}}".repeat(371)).finish()
  })
}

fn main() -> u8 {
  var tally = Tally {}
  feed_fields(edit tally)
  if tally.stopped_count == 0 { 0 } else { 1 }
}
