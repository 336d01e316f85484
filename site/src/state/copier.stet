// Where a link is copied to. It's a port so that a test can refuse.
pub port Copier {
  write(text: Str) within forever -> copied | refused
}

pub data WebClipboard {}

pub WebClipboard is Copier {
  fn write(self, text: Str) -> Copier.write {
    if await Clipboard.write(text) { :copied } else { :refused }
  }
}
