// Checks that no shape of grammar makes the built package crawl. Each limit is on CPU time, and is
// several times what the work takes.
import completer { Span, TextCompleter, TextGrammar }
import random
import tasks
import ./helpers { confirm, timed }

type Tally { stopped_count: Size = 0 }

fn Tally.limit<E: Copy>(edit self, title: Str, cpu: Duration, run: fn() fails E) fails E {
  timed(title, () => {
    tasks.isolated(limits: tasks.Limits { cpu: :total(cpu) }, () => run())
  }) catch tasks.StopReport(report) {
    Console.print("{title}: STOPPED: {report}")
    @stopped_count += 1
  }
}

fn fed(grammar: TextGrammar, text: Str) -> TextCompleter {
  var input = TextCompleter.new(grammar)
  input.feed(text)
  input
}

// Writes a piece many times, with its own number for N, and the next for M.
fn numbered(count: Size, piece: Str) -> Text {
  List.filled_by(count, i => piece.replace("N", "{i}").replace("M", "{i + 1}")).join("")
}

const field = ` ("setting_N" "=" number)?`
const line = "setting_N=1\n"

fn settings(rules: Str) -> TextGrammar {
  TextGrammar.new(rules, [("number", "0")], [("number", `\d+`)], [`\s+`])
}

fn feed_fields(edit tally: Tally) {
  row = settings("s =" + numbered(2000, field))
  tally.limit("a row of 2,000 optional fields", 1s, () => {
    fed(row, numbered(2000, line)).finish()

    var input = fed(row, "setting_1998=1\nsetting_1")
    confirm(input.ending() == "999=0", "only the last field is left")
    input.feed("0") catch refusal { return confirm(refusal == :unexpected(24), "the offset") }
    panic("0 is refused")
  })

  records = settings(`s = ("{" fields "}")*  fields =` + numbered(200, field))
  tally.limit("a megabyte of records with 200 optional fields", 1s, () => {
    fed(records, "\{{numbered(200, line)}}".repeat(371)).finish()
  })
}

// However 2,000 fields are written, no character or question may cost the square of that, and few
// characters may cost as much as the fields do.
fn feed_every_shape(edit tally: Tally) {
  shapes: List<(Str, Text)> = [
    ("optional", numbered(2000, field)),
    ("repeated", numbered(2000, ` ("setting_N" "=" number)*`)),
    ("named", numbered(2000, " fN") + numbered(2000, "  fN =" + field)),
    ("chained", " f0" + numbered(2000, "  fN ={field} fM") + "  f2000 = ()"),
    ("chosen", ` ("-"` + numbered(2000, ` | "setting_N" "=" number`) + ")*"),
  ]

  names = "setting_1_name ".repeat(100_000)
  texts: List<(Str, Text)> = [
    ("every field", numbered(2000, line) + "''"),
    ("names like theirs, where they're allowed", names + "''"),
    ("names like theirs, where they aren't", "''" + names),
    ("a long token that passes them all", "setting_0=1'" + "ab".repeat(1_000_000) + "'"),
    ("a long comment that could be that token", "setting_0=1'#" + "ab".repeat(1_000_000) + "!''"),
  ]

  for (shape, fields) in shapes {
    grammar = TextGrammar.new(
      "s = name* fields quote name*  fields =" + fields,
      [("number", "0"), ("name", "setting_0_name"), ("quote", "''")],
      [("number", `\d+`), ("name", `setting_\d+_name`), ("quote", "'#?(ab)*'")],
      [`\s+`, "'#(ab)*!"],
    )

    for (what, text) in texts {
      tally.limit("{shape} fields: {what}", 1s, () => fed(grammar, text).finish())
    }

    tally.limit("{shape} fields: questions and refusals", 2s, () => ask_often(grammar))
  }
}

fn ask_often(grammar: TextGrammar) {
  for text in ["setting_", "setting_1000=1 setting_"] {
    var input = fed(grammar, text)
    for _ in 0..100 {
      confirm(input.ending().ends_with("''"), "the quote is still needed")
      confirm(input.expected().has("setting_1999"), "the last field can come")
      input.feed("1999=1 '' s?") catch _ { continue }
      panic("? is refused")
    }
  }
}

fn character(point: Int) -> Text { "{Char.of(u32(point)) else panic("it's a character")}" }
fn chinese(number: Int) -> Text { character(0x4E00 + number) }
fn korean(number: Int) -> Text { character(0xAC00 + number) }

fn pairs(count: Size) -> List<Text> {
  List.filled_by(count, i => chinese(2 * i) + chinese(2 * i + 1))
}

fn among_names(keywords: [Text], skipped: [Text]) -> TextGrammar {
  rules = "s = (name" + keywords.map(keyword => " | \"{keyword}\"").join("") + ")*"
  TextGrammar.new(
    rules,
    [("name", "甲")],
    [("name", "[一-龥]+")],
    skipped.map(pattern => pattern[..]),
  )
}

fn build_keywords(edit tally: Tally) {
  tally.limit("1,500 Chinese keywords, parted by a Chinese comma", 3s, () => {
    var input = fed(among_names(pairs(1500), ["，"]), "一丁，甲")
    input.finish()
    tree = input.snapshot()
    tokens = tree.root().tokens()
    confirm(tokens.map(token => token.name()) == ["一丁", "name"], "the kinds")
    confirm(tokens[0].span() == Span { start: 0, end: 6 }, "the keyword's span")
    confirm(tokens[1].span() == Span { start: 9, end: 12 }, "the name's span")
  })

  var rng = random.new(1), words = Set<Text>()
  while words.size < 250 {
    words.add(List.filled_by(2 + rng.below(3), _ => chinese(rng.below(20_902))).join(""))
  }

  tally.limit("250 random keywords, parted by comments", 3s, () => {
    fed(among_names(words.keys(), [`/\*[^*]*\*/`]), words.keys().join("/**/")).finish()
  })
}

// Whatever is skipped, a grammar with thousands of characters may cost the square of that, and no
// more, whether it's accepted or refused.
fn build_every_shape(edit tally: Tally) {
  sticky = List.filled_by(1000, i => "{korean(i)}[一-龥]*")
  chain = List.filled_by(1000, i => "{korean(i)}[^{korean(i + 1)}]*")
  shapes: List<(Str, List<Text>, Bool)> = [
    ("comments", [`/\*[^*]*\*/`], true),
    ("one long mark", ["；".repeat(1000)], true),
    ("many marks", List.filled_by(1000, i => korean(i) + "+"), true),
    ("many marks, of which only the last parts names", sticky + ["，"], true),
    ("a chain of marks that each end at the next", chain + [korean(1000)], true),
    ("the chain without its end", chain, false),
    ("comments that never end", [`#[^\n]*`], false),
    ("a mark that runs into just the last character", ["＃龥*"], false),
    ("nothing", [], false),
  ]

  for (shape, skipped, can_part) in shapes {
    tally.limit("1,000 keywords, skipping {shape}", 3s, () => {
      _ = among_names(pairs(1000), skipped) catch e {
        return confirm(not can_part and e.problem is :inseparable(_, _), "it's refused")
      }

      confirm(can_part, "it's accepted")
    })
  }

  // This takes about two seconds, and a minute if the rules are searched for each character.
  tally.limit("2,000 rules, and 2,000 kinds that all start alike", 10s, () => build_alike())
}

// The kind k cuts the Chinese characters into 4,000 runs, and every other kind starts with each.
fn build_alike() {
  kinds = List.filled_by(2000, i => ("k{i}", "甲{korean(i)}", "[一-龥]{korean(i)}"))
    + [("k", "一", "[{List.filled_by(2000, i => chinese(2 * i)).join("")}]")]
  _ = TextGrammar.new(
    `s = "k"` + numbered(2000, ` "kN" "!"?`),
    kinds.map(((name, placeholder, _)) => (name[..], placeholder[..])),
    kinds.map(((name, _, pattern)) => (name[..], pattern[..])),
  )
}

fn main() -> u8 {
  var tally = Tally {}
  feed_fields(edit tally)
  feed_every_shape(edit tally)
  build_keywords(edit tally)
  build_every_shape(edit tally)
  if tally.stopped_count == 0 { 0 } else { 1 }
}
