import ./design { Design }
import ./syntax

pub const founders = "genes A, B  line Farm  line Wild has A, B  F1 = Farm x Wild\n"

// Expands these statements, after those that declare Farm, Wild and their F1.
pub fn design_of(statements: Str) -> Design { design.expand(syntax.parse(founders + statements)) }

pub const hash_in_name = "a name can't hold '#'; put a space before it to start a comment"

pub const hash_after_bracket = "'#' can't follow ')'; put a space before it to start a comment"
