// Copies share their grammar, their final nodes and their texts, even when they're on other cores.
import completer { Completer, Grammar, TextCompleter }
import cores
import ./languages { fed, json }

fn typed_after(take completer: Completer, text: Str) -> Text {
  for _ in 0..600 { completer.push("a", text) }
  completer.snapshot().root().tokens().filter_map(token => token.token_text()).join("")
}

test "copies that grow at the same time don't affect each other or their original" {
  var original = Completer.new(Grammar.new(`s = "a"*`))
  for _ in 0..600 { original.push("a", "-") }

  texts = ["w", "x", "y", "z"]
  expect cores.map(texts, text => typed_after(original, text))
    == texts.map(text => "-".repeat(600) + text.repeat(600))
  expect original.snapshot().final_count() == 600
}

fn tree_after(take input: TextCompleter, chunk: Str) -> Text {
  for _ in 0..600 { input.feed(chunk) }
  "{input.snapshot().root()}"
}

test "copies that extend one open token at the same time don't affect each other" {
  typed = "-".repeat(600)
  original = fed(json(), "\"{typed}")

  chunks = ["", "x", "y", "z"]
  expect cores.map(chunks, chunk => tree_after(original, chunk))
    == chunks.map(chunk => "~value(~'\"{typed}{chunk.repeat(600)}\"')")
}

test "copies that take characters back at the same time don't affect each other" {
  original = fed(json(), "\"" + "é".repeat(2000))

  counts: List<Size> = [0, 1, 700, 2000]
  trees = cores.map(counts, count => {
    var input = copy original
    for _ in 0..count { input.take_back(1) }
    tree_after(input, "x")
  })

  expect trees == counts.map(count => "~value(~'\"{"é".repeat(2000 - count)}{"x".repeat(600)}\"')")
}
