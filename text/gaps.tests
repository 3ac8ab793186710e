import ./patterns { Patterns }

// The tokens are names and slashes. This returns the gap between a piece and the name x.
fn gap_after(piece: Str, skipped: Str) -> Text? {
  var all = Patterns.new()
  all.add("[a-z]+|/", :token(0))
  all.add(skipped, :skipped)
  machine = Automaton.new(all, 10_000)
  gap(machine, machine.walk(start, piece) else panic("the piece matches"), code_of('x'))
}

test gap_after {
  "/", " +"                => ""
  " ", " +"                => ""
  "a", `[ \t\n]+`          => " "
  "a", `[\n\t]+`           => "\t"
  "a", `\t\t|😀`           => "😀"
  "a", "  "                => "  "
  "a", `/\*[^*]*\*/`       => "/**/"
  "a", "b;|;;;"            => ";;;"
  "# hi", `[ \n]+|#[^\n]*` => "\n"
  "# hi", `#[^\n]*\n?`     => "\n"
  "a", `#[^b]*|b;`         => "#b;"
  "a", `#[^\n]*`           => none
  "a", "b;"                => none
}
