// Parses a text while it's still arriving, and supplies the shortest ending that makes it valid.

pub module

import ./grammar
import ./grammar/errors

pub type Grammar = grammar.Grammar
pub type GrammarError = errors.GrammarError
pub type GrammarProblem = errors.Problem
