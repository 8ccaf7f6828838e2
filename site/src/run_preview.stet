// Shows which passes a run would take, and lets the reader confirm.
import calls
import icons { Icon }
import locale
import widgets/toasts
import ../../src/runs { Plan, Preview, Run, Shortfall, Step }

// `sample_count` is how many of the run's episodes are in the sample.
pub view RunPreview(run: Run, sample_count: Int = 0, on.opened) {
  live preview = Server.runs.preview(run)

  <div class="stack" aria-live="polite">
    if @preview is some(shown) {
      <Cost key="{run.first}-{run.last}" preview={shown} has_samples={sample_count > 0}/>
      <Skipped preview={shown} sample_count={sample_count}/>
      if shown is :ready(plan) {
        <SpendButton key="{run.first}-{run.last}" plan={plan} on.opened={on.opened()}/>
      }
    } else {
      <p class="muted">{@preview.failure?.message else "Counting your passes…"}</p>
    }
  </div>
}

view Cost(preview: Preview, has_samples: Bool) {
  match preview {
    :ready(plan) => <ol class="list steps">
      for step in plan.steps { <StepRow step={step}/> }
    </ol>
    :short(shortfall) => <p class="alert warning">{explain(shortfall)}</p>

    // A sample episode is open whether or not the reader has opened it.
    :already_open => <p class="alert">
      if has_samples { "This run takes no pass." } else { "You've already opened all of this run." }
    </p>
  }
}

// Any preview says how many sample episodes it skips. A plan also says how many others.
view Skipped(preview: Preview, sample_count: Int) {
  live other_count = if preview is :ready(plan) {
    opened_outside_sample(plan, sample_count)
  } else {
    0
  }

  if sample_count > 0 {
    <small class="muted">
      "This skips {sample_count.with_noun("sample episode", "sample episodes")}."
    </small>
  }
  if @other_count > 0 {
    <small class="muted">
      "This skips {@other_count.with_noun("episode", "episodes")} that you've already opened."
    </small>
  }
}

// A plan has a step for each locked episode, so the rest of its run is open. Of those, any that
// isn't in the sample is open because the reader has opened it.
fn opened_outside_sample(plan: Plan, sample_count: Int) -> Int {
  run_length = plan.run.last - plan.run.first + 1
  open_count = run_length - plan.steps.size
  open_count - sample_count
}

view SpendButton(plan: Plan, on.opened) {
  live decision = calls.deciding_on(plan)
  live count = plan.steps.size

  fn confirm() {
    episodes = @count.with_noun("episode", "episodes")
    await Server.runs.confirm(@decision.seen)
    toasts.show("You've opened {episodes} for good.", kind: :success)
    await on.opened()
  }

  <button class="primary" on.click={await confirm()}>
    <Icon name={icons.lock_open}/>"Spend {@count.with_noun("pass", "passes")}"
  </button>
}

view StepRow(step: Step) {
  <li>
    <div class="episode-title">"{step.number}. {step.title}"</div>
    match step.pass {
      :free(expires_at) => <PassLabel class="free" name="Free pass" expires_at={expires_at}/>
      :gift(gift) => <PassLabel
        class="gift"
        name={
          if gift.is_for_any_serial {
            "Gift pass for any serial"
          } else {
            "Gift pass for this serial"
          }
        }
        expires_at={gift.expires_at}
      />
    }
  </li>
}

view PassLabel(name: Str, expires_at: Moment, ...span) {
  <span class="pass" ...>
    <strong>"{name} "</strong><small>"expires {locale.date_time(expires_at)}"</small>
  </span>
}

fn explain(shortfall: Shortfall) -> Text {
  Shortfall { locked, new, gift_passes, has_free_pass } = shortfall
  held = gift_passes + Int(has_free_pass)
  if new == locked {
    needed = new.with_noun("gift pass", "gift passes")
    "New episodes don't accept a free pass. This takes {needed}, and you have {how_many(gift_passes)}."
  } else {
    "This takes {locked.with_noun("pass", "passes")}, and you have {how_many(held)}."
  }
}

fn how_many(count: Int) -> Text {
  if count == 0 { "none" } else { "only {count}" }
}
