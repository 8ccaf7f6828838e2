// Signing out, which erases the writing that's on this device.
import drafts
import locale
import widgets/dialog
import ../../src/library { ShelvedSerial }
import ./serial_forms
import ./writing_screens

pub action begin() {
  skip if running

  // While the question is up, more may be written in another tab.
  var agreed = List<Text>()
  loop {
    paths = unsaved_paths()
    if paths.all(path => agreed.has(path)) { break }
    if not await agrees_to_erase(paths) { return }
    agreed = paths
  }

  Server.sign_out("/")
}

// The addresses of the forms that have unsaved writing, in any tab.
pub fn unsaved_paths() -> List<Text> { Set.of(drafts.all.map(it => copy it.path)).into_list() }

fn agrees_to_erase(paths: [Text]) -> Bool {
  serials = await serials_if_quick()
  await dialog.confirm(
    "Sign out and erase what you've written?",
    detail: "You haven't saved {locale.list(paths.map(path => describe(path, serials)))}.",
    accept: "Erase and sign out",
    decline: "Stay signed in",
    is_destructive: true,
  )
}

// Signing out works with no connection, so the question can do without the serials' titles.
fn serials_if_quick() -> List<ShelvedSerial> {
  await race(
    () => await Server.library.shelf() catch _ { [] },
    () => {
      await sleep(1s)
      []
    },
  )
}

fn describe(path: Str, serials: [ShelvedSerial]) -> Text {
  segments = path.split('/').list()
  title = serials.first_where(it => segments.has(it.id))?.details.title else "a serial"
  serial_forms.describe_unsaved(segments[1..], title)
    else writing_screens.describe_unsaved(segments[1..], title)
    else "what you wrote at {path}"
}
