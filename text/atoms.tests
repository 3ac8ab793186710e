const probes = "\t\n -.09AZ[\\]^_az\{é😀"

// Returns the probes that the atom matches, or why it's malformed.
fn matched(atom: Str) -> Text {
  var input = scan.new(atom), found = ""
  first = input.next() else return ""
  set = read_atom(edit input, first) catch e { return e.why }
  if not input.is_at_end() { return "stopped before {input.rest}" }
  for c in probes.chars {
    if set.has(characters.code_of(c)) { found.push_char(c) }
  }

  found
}

test matched {
  "é"           => "é"
  "]"           => "]"
  `{`           => `{`
  "ab"          => "stopped before b"
  "[a-z]"       => "az"
  "[b-y0-9]"    => "09"
  "[^\t-z]"     => `{é😀`
  "[-a]"        => "-a"
  "[a-]"        => "-a"
  `[a\-z]`      => "-az"
  `[.^[\]\\]`   => `.[\]^`
  `\.`          => "."
  `[\n\t]`      => "\t\n"
  `[\v-\f\r]`   => ""
  `[\x00-\x20]` => "\t\n "
  `\u00e9`      => "é"
  `[\d\s]`      => "\t\n 09"
  `\w`          => "09AZ_az"
  `[^\W\d]`     => "AZ_az"
  "[a-z"        => "a [ has no ]"
  "[a-"         => "a [ has no ]"
  "[]"          => "a set has no characters"
  "[^]"         => "a set has no characters"
  `[^\s\S]`     => "a set has no characters"
  "[z-a]"       => "a range has to go from one character up to another"
  `[\d-z]`      => "a range has to go from one character up to another"
  `\`           => "it ends with a backslash"
  `\b`          => `there's no escape \b`
  `\x4`         => "expected a character's code point, in 2 hex digits"
  `\x+4`        => "expected a character's code point, in 2 hex digits"
  `\ud800`      => "expected a character's code point, in 4 hex digits"
  "."           => `. has no special meaning here, so write \. to match it`
  `{2}`         => `{ has no special meaning here, so write \{ to match it`
}

const members: List<Text> = ["", "[", ":", `\[`, `\:`, `\\`, "!-[", ":-a", "a"]

test "a set is refused just if it has a bare [ before a colon, and otherwise matches its members" {
  is_negated = each(false, true)
  for first in members {
    for second in members {
      for third in members {
        parts = [first, second, third].filter(part => not part.is_empty()) + ["z"]
        found = matched((if is_negated { "[^" } else { "[" }) + parts.join("") + "]")
        if parts.join(" ").replace(`\[`, "").contains("[ :") {
          expect found.starts_with("there are no POSIX classes")
        } else {
          listed = parts.map(part => matched("[{part}]")).join("")
          expect found.char_list()
            == probes.char_list().filter(c => listed.contains("{c}") != is_negated)
        }
      }
    }
  }
}
