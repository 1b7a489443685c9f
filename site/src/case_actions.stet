// What a supervisor can do with a case.
import calls
import icons { Icon }
import locale
import router
import widgets/dialog
import widgets/menus { Menu, MenuItem }
import ../../src/authoring
import ../../src/publishing
import ../../src/review { Overview }

pub view CaseActions(overview: Overview) {
  live id = overview.version.id
  live decision = calls.deciding_on(overview.version)
  live is_draft = overview.status == :draft
  live verb = match overview.status {
    :draft => "Publish"
    :open => "Change the deadline"
    :closed => "Reopen"
  }

  var is_asking_deadline = false

  fn open_until(deadline: Moment?) {
    if @is_draft {
      await Server.publishing.publish(@decision.seen, deadline)
    } else {
      await Server.publishing.set_deadline(@decision.seen, deadline)
    }

    @is_asking_deadline = false
  }

  action duplicate() {
    skip if running

    copy_id = await Server.authoring.duplicate(@id)
    router.push("/cases/{copy_id}/edit")
  }

  action delete() {
    skip if running

    // A supervisor mustn't learn whether there are any.
    warning = "This case was once published. Any worksheets that trainees saved for it will be deleted with it."
    if await dialog.confirm(
      "Delete {overview.sheet.title}?",
      detail: if overview.was_withdrawn { warning } else { "" },
      accept: "Delete",
      is_destructive: true,
    ) {
      await Server.authoring.delete(@decision.seen)
      router.push("/")
    }
  }

  if @is_draft { <a class="button" href="/cases/{@id}/edit">"Edit"</a> }
  <button
    class.primary={@is_draft}
    disabled={
      overview.obstacle is not none or (@is_draft and not overview.shared.titles.is_empty())
    }
    on.click={@is_asking_deadline = true}
  >
    {@verb}
  </button>
  <Menu class="ghost icon" aria-label="More">
    view label() { <Icon name={icons.ellipsis}/> }
    <MenuItem on.click={duplicate()}>"Make a copy"</MenuItem>
    if overview.status == :open {
      <MenuItem on.click={Server.publishing.close(@decision.seen)}>"Close now"</MenuItem>
    }
    if @is_draft {
      <MenuItem on.click={delete()}>"Delete the draft"</MenuItem>
    } else if not overview.has_attempts {
      <MenuItem on.click={Server.publishing.withdraw(@decision.seen)}>"Withdraw to edit"</MenuItem>
    }
  </Menu>
  if @is_asking_deadline {
    <DeadlineDialog
      heading={@verb}
      current={if overview.status == :open { overview.deadline } else { none }}
      cases_with_same_ranges={overview.shared.titles}
      on.choose={await open_until(value)}
      on.close={@is_asking_deadline = false}
    />
  }
}

view DeadlineDialog(
  heading: Str,
  current: Moment?,
  cases_with_same_ranges: List<Text>,
  on.choose: Moment?,
  on.close,
) {
  fn choose(deadline: Moment?) { await on.choose(deadline) }

  <dialog.Dialog aria-label={heading} on.close={on.close()}>
    // allow(unchecked-edit): the call takes the Seen of the case, so it undoes no change.
    <form on.submit={await choose(form)}>
      <h2>{heading}</h2>
      if not cases_with_same_ranges.is_empty() {
        <p class="alert warning">
          "This case has ranges in common with {locale.list(cases_with_same_ranges)}. A trainee who hands in one can read them before trying another."
        </p>
      }
      <label>"Deadline" <input name="deadline" type="datetime-local" value={current}/></label>
      <p class="muted">
        "With no deadline, the case stays open until you close it. Once someone has handed in, neither it nor its ranges can be changed."
      </p>
      <footer>
        <button type="button" on.click={on.close()}>"Cancel"</button>
        <button class="primary">"Confirm"</button>
      </footer>
    </form>
  </dialog.Dialog>
}
