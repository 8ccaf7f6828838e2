// Signing out, which erases the writing that's on this device.
import drafts
import widgets/dialog

pub fn sign_out() {
  // Either there's nothing to erase, or the editor has agreed.
  claim before Server.sign_out(_) {
    last unsaved_paths() returned [] or last dialog.confirm returned true
  }

  Server.sign_out("/")
}

// The addresses of the forms that have unsaved writing, in any tab.
fn unsaved_paths() -> List<Text> { Set.of(drafts.all.map(it => copy it.path)).into_list() }
