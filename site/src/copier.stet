// The browser's clipboard, behind a port so that tests can have it refuse.
pub port Copier {
  // A browser may ask the person first, and one that never gets an answer has as good as refused.
  put(text: Str) within 10s -> copied | refused
}

pub data BrowserCopier {}

pub BrowserCopier is Copier {
  fn put(self, text: Str) -> Copier.put {
    if await Clipboard.write(text) { :copied } else { :refused }
  }
}
