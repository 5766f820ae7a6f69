// Saved seasons that can't be read. Each one's text is kept until it's discarded.
import browser
import page { StorageArea }
import storage
import widgets/dialog
import ../rules/files
import ./book

data Unreadable { area: StorageArea, name: Text, text: Text }

var kept = find_all()

live other_tabs = storage.watch("season", on.outside_change: @kept = find_all())

pub live texts = Set.of(@kept.map(it => it.text)).keys()

// Before the book's slot saves over such a text, it copies that to "season.unread", or if that's
// taken to "season.unread.2" and so on. If there's no room for the copy, it doesn't save.
fn find_all() -> List<Unreadable> {
  var found = List<Unreadable>()
  for area in [StorageArea.local, :unsent] {
    for name in Storage.keys(area) {
      text = Storage.get(area, name) else continue
      if name.starts_with("season.unread")
          or (name == "season" and files.read_records(text) is none) {
        found.push(Unreadable { area, name, text })
      }
    }
  }

  found
}

pub fn download(text: Str) { Files.download(File([text], "unreadable-season.txt")) }

pub action ask_to_discard(text: Text) {
  skip if running

  is_sure = await dialog.confirm(
    "Discard the season that couldn't be read?",
    detail: "This can't be undone. To keep its text, download it first.",
    accept: "Discard",
    is_destructive: true,
  )
  if is_sure { discard(text) }
}

pub fn discard(text: Str) {
  // A save may have moved the text since it was found, and put a good season in its place.
  for it in find_all() {
    if it.text == text { _ = Storage.set(it.area, it.name, none) }
  }

  book.retry_save()
  @kept = find_all()
}
