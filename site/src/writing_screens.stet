// The screens where an editor writes a draft, proofreads and posts it, and corrects an episode.
import calls { Edit }
import drafts
import editing { Draft }
import icons { Icon }
import router
import widgets/dialog
import widgets/toasts
import ../../share/episode { Manuscript, minutes_to_read }
import ../../src/queues
import ../../src/serials
import ../../src/writing
import ./form_buttons { SaveOrCancel }
import ./layout { BackLink, Field, Shell }
import ./queue_list { QueuedNotice }
import ./story_text { StoryText }

// Signing out says this of unsaved writing at a form's address, so keep it in step with each `at`.
pub fn describe_unsaved(address: [Str], serial_title: Str) -> Text? {
  match address {
    ["serials", _, "write"] => "a new episode of {serial_title}"
    ["serials", _, "drafts", _, "edit"] => "a rewrite of a draft of {serial_title}"
    ["serials", _, "episodes", n, "edit"] => "a correction to episode {n} of {serial_title}"
    else => none
  }
}

view NewDraft(serial_id: Text) at "/serials/{serial_id}/write" in Shell {
  live details = await Server.serials.details_of(serial_id)
  var typed = Draft<Manuscript>.blank()

  <title>"New episode"</title>
  <h1>"New episode of {@details.title}"</h1>
  <form
    id="manuscript"
    edits={edit @typed}
    key={serial_id}
    on.submit={
      id = await Server.writing.add_draft(serial_id, form)
      router.push("/serials/{serial_id}/drafts/{id}")
    }
  >
    <ManuscriptFields typed={edit @typed}/>
    <drafts.Autosave name="manuscript"/>
    <SaveOrCancel form_id="manuscript" verb="Save and preview" back="/serials/{serial_id}"/>
  </form>
}

view EditDraft(serial_id: Text, id: Text) at "/serials/{serial_id}/drafts/{id}/edit" in Shell {
  live draft = await Server.writing.draft(serial_id, id)
  live queue = await Server.queues.of_serial(serial_id)

  <title>"Edit draft"</title>
  <h1>"Edit draft"</h1>
  if @queue.drafts.first_where(it => it.id == id) is some(place) { <QueuedNotice draft={place}/> }
  <RewriteForm
    saved={@draft.manuscript}
    saved_id={id}
    verb="Save and preview"
    back="/serials/{serial_id}/drafts/{id}"
    on.save={
      await Server.writing.change_draft(serial_id, id, value)
      router.push("/serials/{serial_id}/drafts/{id}")
    }
  />
}

view DraftPreview(serial_id: Text, id: Text) at "/serials/{serial_id}/drafts/{id}" in Shell {
  live draft = await Server.writing.draft(serial_id, id)
  live queue = await Server.queues.of_serial(serial_id)
  live queued = @queue.drafts.first_where(it => it.id == id)
  live decision = calls.deciding_on(@draft)

  fn post() {
    number = @draft.number
    detail = "Readers can open it at once. You can correct it later, but you can't remove it."
    if await dialog.confirm("Post episode {number}?", detail: detail, accept: "Post") {
      await Server.writing.post(serial_id, @decision.seen)
      toasts.show("Episode {number} is posted.", kind: :success)
      router.replace("/serials/{serial_id}")
    }
  }

  fn add_to_queue() {
    await Server.queues.add(serial_id, id)
    router.push("/serials/{serial_id}")
  }

  fn delete() {
    if await dialog.confirm("Delete this draft?", accept: "Delete", is_destructive: true) {
      await Server.writing.delete_draft(serial_id, @decision.seen)
      router.replace("/serials/{serial_id}")
    }
  }

  <title>"Draft: {@draft.manuscript.title}"</title>
  <div class="row">
    <BackLink to="/serials/{serial_id}" label="All episodes"/>
    <button class="ghost end" on.click={await delete()}>"Delete draft"</button>
    <a class="button" href="/serials/{serial_id}/drafts/{id}/edit">"Edit draft"</a>
    if @queued is none {
      <button on.click={await add_to_queue()}>"Add to queue"</button>
    }
    <button class="primary" on.click={await post()}>
      <Icon name={icons.send}/>"Post as episode {@draft.number}"
    </button>
  </div>
  if @queued is some(place) { <QueuedNotice draft={place}/> }
  <article class="episode">
    <header>
      <p class="eyebrow">"Draft · only editors can see it"</p>
      <h1>{@draft.manuscript.title}</h1>
    </header>
    <StoryText body={@draft.manuscript.body}/>
  </article>
}

view CorrectEpisode(
  serial_id: Text,
  number: Int,
) at "/serials/{serial_id}/episodes/{number}/edit" in Shell {
  live manuscript = await Server.writing.posted(serial_id, number)

  <title>"Correct episode {number}"</title>
  <h1>"Correct episode {number}"</h1>
  <RewriteForm
    saved={@manuscript}
    saved_id="{serial_id}/{number}"
    verb="Save"
    back="/serials/{serial_id}"
    on.save={
      await Server.writing.correct(serial_id, number, value)
      router.push("/serials/{serial_id}")
    }
  />
}

// `NewDraft` can't use this. Stet has a form's own view declare its draft, as either blank or
// saved.
view RewriteForm(
  saved: Manuscript,
  saved_id: Text,
  verb: Str,
  back: Href,
  on.save: Edit<Manuscript>,
) {
  var typed = Draft.of(saved)

  <form id="manuscript" edits={edit @typed} key={saved_id} on.submit={await on.save(form)}>
    <ManuscriptFields typed={edit @typed}/>
    <drafts.Autosave name="manuscript"/>
    <SaveOrCancel form_id="manuscript" verb={verb} back={back}/>
  </form>
}

view ManuscriptFields(edit typed: Draft<Manuscript>) {
  <div class="stack">
    <Field label="Title" value={edit @typed.title} required/>
    <div>
      <label>"Text" <textarea value={edit @typed.body} required></textarea></label>
      <div class="row">
        <small class="muted">"Each line is a paragraph. A line of * * * breaks the scene."</small>
        <small class="muted end">"{minutes_to_read(@typed.body.text())} min read"</small>
      </div>
    </div>
  </div>
}
