// Shows which passes a run would take, and lets the reader confirm.
import calls
import icons { Icon }
import locale
import widgets/toasts
import ../../src/runs { Plan, Run, Shortfall, Step }

// `sample_count` is how many of the run's episodes are in the sample.
pub view RunPreview(run: Run, sample_count: Int = 0, on.opened) {
  live preview = Server.runs.preview(run)

  <div class="stack" aria-live="polite">
    match @preview {
      some(:ready(plan)) => <Confirmation
        key="{run.first}-{run.last}"
        plan={plan}
        sample_count={sample_count}
        on.opened={on.opened()}
      />
      some(:short(shortfall)) => {
        <p class="alert warning">{explain(shortfall)}</p>
        <SkippedSamples count={sample_count}/>
      }
      some(:already_open) if sample_count > 0 => {
        <p class="alert">"This run takes no pass."</p>
        <SkippedSamples count={sample_count}/>
      }
      some(:already_open) => <p class="alert">"You've already opened all of this run."</p>
      none => <p class="muted">{@preview.failure?.message else "Counting your passes…"}</p>
    }
  </div>
}

view Confirmation(plan: Plan, sample_count: Int, on.opened) {
  live decision = calls.deciding_on(plan)
  live count = plan.steps.size
  live skipped = plan.run.last - plan.run.first + 1 - @count - sample_count

  fn confirm() {
    episodes = @count.with_noun("episode", "episodes")
    await Server.runs.confirm(@decision.seen)
    toasts.show("You've opened {episodes} for good.", kind: :success)
    await on.opened()
  }

  <ol class="list steps">
    for step in plan.steps { <StepRow step={step}/> }
  </ol>
  <SkippedSamples count={sample_count}/>
  if @skipped > 0 {
    <small class="muted">
      "This skips {@skipped.with_noun("episode", "episodes")} that you've already opened."
    </small>
  }
  <button class="primary" on.click={await confirm()}>
    <Icon name={icons.lock_open}/>"Spend {@count.with_noun("pass", "passes")}"
  </button>
}

view SkippedSamples(count: Int) {
  if count > 0 {
    <small class="muted">
      "This skips {count.with_noun("sample episode", "sample episodes")}."
    </small>
  }
}

view StepRow(step: Step) {
  <li>
    <div class="episode-title">"{step.number}. {step.title}"</div>
    match step.pass {
      :free(expires_at) => <PassLabel class="free" name="Free pass" expires_at={expires_at}/>
      :gift(gift) => <PassLabel
        class="gift"
        name={
          if gift.is_for_any_serial {
            "Gift pass for any serial"
          } else {
            "Gift pass for this serial"
          }
        }
        expires_at={gift.expires_at}
      />
    }
  </li>
}

view PassLabel(name: Str, expires_at: Moment, ...span) {
  <span class="pass" ...>
    <strong>"{name} "</strong><small>"expires {locale.date_time(expires_at)}"</small>
  </span>
}

fn explain(shortfall: Shortfall) -> Text {
  Shortfall { locked, new, gift_passes, has_free_pass } = shortfall
  held = gift_passes + Int(has_free_pass)
  if new == locked {
    needed = new.with_noun("gift pass", "gift passes")
    "New episodes don't accept a free pass. This takes {needed}, and you have {how_many(gift_passes)}."
  } else {
    "This takes {locked.with_noun("pass", "passes")}, and you have {how_many(held)}."
  }
}

fn how_many(count: Int) -> Text {
  if count == 0 { "none" } else { "only {count}" }
}
