// The box that a student's own numbers are typed in, and its Copy link button.
import ../rules/exercise { Exercise }
import ./copier { Copier }
import ./links

pub var text = ""
pub live list = Exercise(@text)

// What came of Copy link, until the list is next edited.
pub var copy_notice = ""

pub fn set_text(typed: Str) {
  @text = typed
  copy_link.stop()
  @copy_notice = ""
}

pub action copy_link() {
  restart if running

  :good(numbers) = @list else return
  answer = await Copier.write(links.address_of(numbers))
  @copy_notice = if answer is :copied { "Link copied." } else { "The link couldn't be copied." }
}
