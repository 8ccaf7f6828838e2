// The screens where an editor creates a serial, and changes one.
import drafts
import editing { Draft }
import router
import ../../share/serial { Author, CoverColor, Genre, SerialDetails, Title }
import ../../src/serials
import ./cover { Cover }
import ./form_buttons { SaveOrCancel }
import ./layout { Field, Shell }
import ../../src/account

// Signing out says this of unsaved writing at a form's address, so keep it in step with each `at`.
pub fn describe_unsaved(address: [Str], serial_title: Str) -> Text? {
  match address {
    ["new-serial"] => "a new serial"
    ["serials", _, "edit"] => "changes to the details of {serial_title}"
    else => none
  }
}

view NewSerial() at "/new-serial" in Shell {
  live is_editor = await Server.account.is_editor()
  var draft = Draft<SerialDetails>.blank()

  <title>"New serial"</title>
  if not @is_editor {
    <h1>"Only an editor can create a serial."</h1>
    return
  }

  <h1>"New serial"</h1>
  <form
    id="serial"
    edits={edit @draft}
    key={1}
    on.submit={
      id = await Server.serials.create(form)
      router.push("/serials/{id}")
    }
  >
    <SerialFields draft={edit @draft}/>
    <drafts.Autosave name="serial"/>
    <SaveOrCancel form_id="serial" verb="Create serial" back="/"/>
  </form>
}

view EditSerial(id: Text) at "/serials/{id}/edit" in Shell {
  live details = await Server.serials.details_of(id)
  var draft = Draft.of(@details)

  <title>"Edit {@details.title}"</title>
  <h1>"Edit {@details.title}"</h1>
  <form
    id="serial"
    edits={edit @draft}
    key={id}
    on.submit={
      await Server.serials.update(id, form)
      router.push("/serials/{id}")
    }
  >
    <SerialFields draft={edit @draft}/>
    <drafts.Autosave name="serial"/>
    <SaveOrCancel form_id="serial" verb="Save" back="/serials/{id}"/>
  </form>
}

view SerialFields(edit draft: Draft<SerialDetails>) {
  live so_far = SerialDetails {
    title: @draft.title.value() else "Untitled",
    author: @draft.author.value() else "Author",
    blurb: "",
    genre: @draft.genre.value() else :adventure,
    color: @draft.color.value() else :wine,
  }

  <div class="serial-fields">
    <div class="stack">
      <Field label="Title" value={edit @draft.title} required/>
      <Field label="Author" value={edit @draft.author} required/>
      <div><label>"Blurb" <textarea rows="4" value={edit @draft.blurb}></textarea></label></div>
      <div class="field-pair">
        <label>
          "Genre"
          <select value={edit @draft.genre}>
            for genre in Genre.all { <option value={genre.name}>{genre.label}</option> }
          </select>
        </label>
        <label>
          "Cover color"
          <select value={edit @draft.color}>
            for color in CoverColor.all { <option value={color.name}>{color.label}</option> }
          </select>
        </label>
      </div>
      <div class="field-pair">
        <div>
          <Field
            label="Hours between free passes"
            type="number"
            value={edit @draft.wait_hours}
            required
          />
          <small class="muted">"Each free pass lasts until the next one arrives."</small>
        </div>
        <div>
          <Field
            label="Days an episode is new"
            type="number"
            value={edit @draft.new_days}
            required
          />
          <small class="muted">
            "Only a gift pass opens a new episode. Those already posted keep their dates."
          </small>
        </div>
      </div>
      <div>
        <Field label="Sample episodes" type="number" value={edit @draft.sample} required/>
        <small class="muted">
          "This many of the first episodes need no pass. A reader keeps those that they've been to, even if you lower it."
        </small>
      </div>
    </div>
    <div class="wide-only"><Cover details={@so_far}/></div>
  </div>
}
