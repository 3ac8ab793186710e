// Writes kinds and tokens' texts so that they stay on one line, and can be read back exactly.

// Spells a kind as the rules do.
pub fn quoted_kind(kind: Str) -> Text { "\"{escaped_kind(kind)}\"" }

pub fn escaped_kind(kind: Str) -> Text { escaped(kind).replace(`"`, `\"`) }

const token_escapes = ascii_set("'\\\n\r\t")

pub fn quoted_token(text: Str) -> Text {
  // A tree can have millions of tokens, and most need no escapes.
  if text.find_in(token_escapes) is none { return "'{text}'" }
  "'{escaped(text).replace("'", `\'`)}'"
}

fn escaped(text: Str) -> Text {
  text.replace(`\`, `\\`).replace("\n", `\n`).replace("\r", `\r`).replace("\t", `\t`)
}
