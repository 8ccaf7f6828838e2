import calls { Edit, Seen }
import server/access_test { Customer }
import server/scenarios { Reply, TestClient, anonymous }
import server/two_worlds
import ../share/episode { Manuscript }
import ./account { joined, signed_in }
import ./gifts { Terms }
import ./helpers {
  create_serial, give_passes, open_run, plan_for, post_episode, publish_tides, queue_draft,
  queue_tides, read_sample, reader_id, set_sample, set_schedule, twice_weekly, write_draft,
}
import ./main { play }
import ./people { invited }
import ./writing
import ./queues
import ./reading
import ./runs

// This fails if a reader can see or change what's another's, or use what's only for editors. It
// finds each export by itself. Serials are for everyone, so the routes that name them are listed as
// shared, and the tests below see that those give away nothing else.
test "each route keeps users apart" with scenarios {
  set_time_limit(5m)
  access_test.run(play, set_up_users, [
    :shared("/_calls/account/join"),
    :shared("/_calls/reset/*"),
    :shared("/_calls/library/* /_calls/reading/episode_page /_calls/runs/preview"),
    :shared_input("/_calls/wallet/for_serial /_calls/reading/text", "serial_id"),
  ])
}

// Each of these plays a scene twice, changing only a secret, and fails if any route then sends an
// outsider something different.
test "nothing that a reader is sent depends on a locked episode's words, or on a draft"
    with scenarios {
  set_time_limit(5m)
  two_worlds.run(play, worlds => {
    (editor, ann) = (signed_in("admin"), joined("ann"))
    tides = create_serial(editor)
    for title in ["Ebb", "Slack"] { post_episode(editor, tides, title) }
    give_passes(editor, "ann", 1)
    draft = write_draft(editor, tides, "Flow")
    _ = worlds.secretly_either(
      owner: editor,
      outsiders: [copy ann, anonymous()],
      () => {
        _ = write_draft(editor, tides, "A sequel")
        rewrite(editor, tides, draft, "The butler did it.")
      },
      () => rewrite(editor, tides, draft, "It was the vicar all along."),
    )

    look_around(ann, tides)
    confirm_around(ann, tides)
    set_a_password()
  })
}

fn rewrite(editor: TestClient, serial_id: Str, draft: writing.ShownDraft, ending: Str) -> Reply {
  redrafted = Edit.of(draft.manuscript, Manuscript { title: ending, body: ending })
  _ = editor.send(Server.writing.change_draft(serial_id, draft.id, redrafted))
  posted = editor.send(Server.writing.posted(serial_id, 1))
  editor.post_call(Server.writing.correct(serial_id, 1, Edit.of(posted, Manuscript {
    ..posted,
    body: ending,
  })))
}

// Makes the calls whose arguments have to agree, which the test wouldn't hit on by itself.
fn look_around(reader: TestClient, serial_id: Str) {
  _ = reader.send(Server.reading.text(serial_id, 1))
  _ = reader.send(Server.reading.episode_page(serial_id, 1))
  _ = reader.send(Server.runs.preview(runs.Run { serial_id, first: 1, last: 1 }))
}

// Gets each answer that a confirmation can give. The reader has one pass, and spends it on the
// second episode, so the first stays locked.
fn confirm_around(reader: TestClient, serial_id: Str) {
  (first, second) = (plan_for(reader, serial_id, 1, 1), plan_for(reader, serial_id, 2, 2))
  forged = runs.Plan { run: first.run, steps: second.steps }
  expect confirm(reader, forged) fails e and e.message.starts_with("This preview has changed")
  confirm(reader, second)
  expect confirm(reader, second) fails e and e.message.starts_with("That's already open")
  expect confirm(reader, first) fails e and e.message.starts_with("Your passes no longer cover")
  expect confirm(anonymous(), first) fails e and e.kind is :signed_out
  expect read_sample(reader, serial_id, 2) == "The text of Slack."
}

// Accepting an invitation calls the route that needs a mailed link.
fn set_a_password() { _ = invited("cy") }

fn confirm(reader: TestClient, plan: runs.Plan) { reader.send(Server.runs.confirm(Seen.of(plan))) }

test "a reader can't tell which drafts are queued, or how many" with scenarios {
  set_time_limit(5m)
  two_worlds.run(play, worlds => {
    (editor, ann) = (signed_in("admin"), joined("ann"))
    tides = queue_tides(editor)
    _ = worlds.secretly(owner: editor, outsiders: [copy ann, anonymous()], () => {
      editor.send(Server.queues.take_out(tides.id, tides.anchor.id))
      editor.post_call(Server.queues.take_out(tides.id, tides.buoy.id))
    })

    look_around(ann, tides.id)
    _ = ann.send(Server.reading.episode_page(tides.id, 5))
    set_a_password()
  })
}

test "a sample that reaches past the posted episodes gives away nothing of a draft" with scenarios {
  set_time_limit(5m)
  two_worlds.run(play, worlds => {
    (editor, ann) = (signed_in("admin"), joined("ann"))
    (tides, other) = (create_serial(editor), create_serial(editor, "Other"))
    for serial_id in [tides, other] { post_episode(editor, serial_id, "Ebb") }
    give_passes(editor, "ann", 1)
    set_sample(editor, tides, 3)
    set_schedule(editor, tides, twice_weekly)
    draft = queue_draft(editor, tides, "Flow")
    redrafted = Edit.of(draft.manuscript, Manuscript { title: "The butler", body: "He did it." })
    _ = worlds.secretly(owner: editor, outsiders: [copy ann, anonymous()], () => {
      editor.post_call(Server.writing.change_draft(tides, draft.id, redrafted))
    })

    look_around(ann, tides)
    expect read_sample(ann, tides, 1) == "The text of Ebb."
    expect read_sample(ann, tides, 2) fails e and e.kind is :not_found
    _ = ann.send(Server.reading.text(tides, 2))
    open_run(ann, other, 1, 1)
    set_a_password()
  })
}

test "a reader can't tell what another has been given, has opened or has read" with scenarios {
  set_time_limit(5m)
  two_worlds.run(play, worlds => {
    (editor, ann, bo) = (signed_in("admin"), joined("ann"), joined("bo"))
    tides = publish_tides(editor)
    _ = worlds.secretly(owner: ann, outsiders: [copy bo], () => {
      give_passes(editor, "ann", 3)
      open_run(ann, tides, 1, 2)
      ann.post_call(Server.reading.set_bookmark(tides, 2))
    })

    look_around(bo, tides)
    set_a_password()
  })
}

test "only editors can tell what a member's email address is" with scenarios {
  set_time_limit(5m)
  two_worlds.run(play, worlds => {
    (admin, (bo, _)) = (signed_in("admin"), invited("bo"))
    _ = worlds.secretly_either(
      owner: admin,
      outsiders: [bo, anonymous()],
      () => admin.post_call(Server.people.invite("Ann", "ann@example.com", :reader)),
      () => admin.post_call(Server.people.invite("Ann", "amy@example.com", :reader)),
    )
  })
}

// List what a lower role may use after `except`, so that a route that's added later is refused too.
const only_for_admins = """
  /_calls/people/* except /_calls/people/list /_calls/people/invite /_calls/people/withdraw
  /_calls/people/set_disabled
  """

// This is called for each of two users, on one server. If the test can't make an export work, it
// prints a line to add here, and a release waits for that.
fn set_up_users(name: Str) -> Customer {
  (user, signed_out, admin) = (joined(name), joined("old-{name}"), signed_in("admin"))
  expect signed_out.post("/_calls/sign_out", "").status() == 204
  ((clerk, _), (leaver, leaver_id)) =
    (invited("clerk-{name}", :editor), invited("left-{name}", :editor))
  read_with_a_gift(admin, user, name)
  Customer {
    people: [user],
    staff: [copy admin, copy clerk],  // They may see every user's data.
    staff_only: [
      "/_calls/gifts/* /_calls/people/* /_calls/serials/* /_calls/writing/*",
      "/_calls/queues/* /_calls/schedules/*",
    ],
    refused: [(signed_out, "/_calls/account/my_name"), (clerk, only_for_admins)],
    leavers: [(leaver, admin.new_call(Server.people.set_disabled(leaver_id, true)))],
  }
}

fn read_with_a_gift(editor: TestClient, reader: TestClient, name: Str) {
  serial_id = create_serial(editor)
  for title in ["Ebb", "Flow"] { post_episode(editor, serial_id, title) }
  terms = Terms { serial_id, passes_each: 2, expires_at: Clock.now() + 1000h, note: "For {name}" }
  _ = editor.send(Server.gifts.give(:chosen([reader_id(editor, name)]), terms))
  open_run(reader, serial_id, 1, 1)
  reader.send(Server.reading.open_sample(serial_id, 1))
  reader.send(Server.reading.set_bookmark(serial_id, 1))
  set_schedule(editor, serial_id, twice_weekly)
  (first, second) =
    (queue_draft(editor, serial_id, "Anchor"), queue_draft(editor, serial_id, "Buoy"))
  editor.send(Server.queues.move(serial_id, second.id, first.id))
  look_around(reader, serial_id)
}
