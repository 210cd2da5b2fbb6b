// Asks before a sign from a card or a link replaces better work.
import widgets/dialog
import ./album { Entry }
import ./bench
import ./verdict { tubes }

// `source` is where the entry comes from, such as "the gallery".
pub fn may_replace_work(entry: Entry, source: Str) -> Bool {
  // Another tab may change the work while the question is open, and then it's asked again.
  var agreed: Int? = none
  while bench.better_work(entry) is some(count) and agreed != count {
    if not await ask(entry, source, count) { return false }
    agreed = count
  }

  true
}

fn ask(entry: Entry, source: Str, count: Int) -> Bool {
  offered = tubes(entry.sign().tubes.size)
  await dialog.confirm(
    "Replace your better sign?",
    detail: "Your unfinished {entry.word} takes {tubes(count)}, and the one in {source} takes {offered}.",
    accept: "Replace it",
    decline: "Keep my work",
    is_destructive: true,
  )
}
