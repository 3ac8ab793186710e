// Copies share their grammar, their final nodes and their texts, even when they're on other cores.
import completer { Completer, Grammar }
import cores

fn typed_after(take completer: Completer, text: Str) -> Text {
  for _ in 0..600 { completer.push("a", text) }
  completer.snapshot().root().tokens().filter_map(token => token.token_text()).join("")
}

test "copies that grow at the same time don't affect each other or their original" {
  var original = Completer.new(Grammar.new(`s = "a"*`))
  for _ in 0..600 { original.push("a", "-") }

  texts = ["w", "x", "y", "z"]
  expect cores.map(texts, text => typed_after(original, text))
    == texts.map(text => "-".repeat(600) + text.repeat(600))
  expect original.snapshot().final_count() == 600
}
