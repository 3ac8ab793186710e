// A grammar together with what a parser looks up about it.
import ./bnf { Bnf, Defect }
import ./lookahead { Guide, guides_for }

pub type Tables { pub readonly bnf: Bnf, pub readonly guides: List<Guide> }

pub fn Tables.new(take grammar: Bnf) -> Tables fails Defect {
  guides = guides_for(grammar)
  Tables { bnf: grammar, guides }
}
