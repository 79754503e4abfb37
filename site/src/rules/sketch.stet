// A sketch is one sheet of the pad: a trace, and the requirements that are tried on it.
import ./formula { Formula }
import ./trace { Trace }

pub const max_requirements = 4

pub type Requirements = List<Formula> where 1 <= it.size <= max_requirements

pub data Sketch { title: Text, note: Text = "", trace: Trace, requirements: Requirements }

// Requirements are known by the letters A, B and so on.
pub fn letter(index: Int) -> Text { "{Char(u8('A' + index))}" }
