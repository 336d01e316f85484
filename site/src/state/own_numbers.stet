// The box that a student's own numbers are typed in.
import ../rules/exercise { Exercise }

pub var text = ""
pub live list = Exercise(@text)

pub fn set_text(typed: Str) { @text = typed }
