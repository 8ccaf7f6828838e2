// The page. Each screen is a view with an address. To add one, write it in a file of its own and
// import that file here.
import calls { CallError }
import site
import widgets/dialog
import ./layout { Shell }
import ./account_screen
import ./gifts_screen
import ./library_screen
import ./passes_screen
import ./people_screen
import ./reading_screen
import ./reset_screens
import ./schedule_form
import ./serial_forms
import ./serial_screen
import ./sign_out
import ./welcome { Welcome }
import ./writing_screens

// Unsaved writing is kept on an editor's device, where a reader may be the next to sign in.
const config = site.Config { erase_unsent_at_sign_out: true }

// So no screen signs out unless there's nothing to erase, or the editor has agreed.
claim before Server.sign_out(_) {
  sign_out.unsaved_paths() returned [] or dialog.confirm returned true
}

// This takes a screen's place if there's no such address, or if a query that the screen awaits is
// refused.
view ErrorPage(error: CallError) at else in Shell {
  // If a session has just ended, the layout is already offering a sign-in.
  if error.kind is :signed_out and not Server.session_ended {
    <Welcome/>
  } else {
    <div class="refusal"><h1>{error.message}</h1><a href="/">"Go to the library"</a></div>
  }
}
