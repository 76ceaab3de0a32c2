// Where a paddler begins a checkout, follows it, and reads how it ended.
import icons { Icon }
import widgets/dialog
import ./checkout { Shortfall, Standing, lakes }
import ./questions
import ./saved
import ./session

// The card stays at the top after a checkout's last landing, so that she sees how it ended.
pub live comes_first = saved.is_checking or session.kind_of_try is :checkout(_)

pub view Examiner() {
  live standing = saved.whose_turn.standing()
  live done = saved.whose_turn.checkout?.finished.size else 0
  live is_under_way = session.current.phase == :paddling

  <section class="examiner" aria-label="Your checkout">
    if saved.is_checking {
      number = session.kind_of_try.leg()?.number else (@done + 1)
      <div class="line">
        <div class="count">
          <h3 aria-live="polite">"Checkout: lake {number} of {lakes}"</h3>
          <div class="legs" role="img" aria-label="{@done} of {lakes} finished">
            for leg in 1..=lakes {
              <span class.is-done={leg <= @done} class.is-current={leg == number}></span>
            }
          </div>
        </div>
        <button class="small" disabled={@is_under_way} on.click={await ask_to_give_up()}>
          "Give up"
        </button>
      </div>
    } else {
      <div class="line">
        <h3>"Checkout"</h3>
        <StandingBadge standing={@standing}/>
        <button class="small" disabled={@is_under_way} on.click={await ask_to_begin()}>
          "Begin a checkout"
        </button>
      </div>
      <p class="finding" role="status">{finding(@standing, @done)}</p>
    }
  </section>
}

pub view StandingBadge(standing: Standing) {
  match standing {
    :not_checked => <span class="badge">"Not checked"</span>
    :checking(done) => <span class="badge hue-1">"Checking, {done} of {lakes}"</span>
    :not_yet(_) => <span class="badge warning">"Not yet"</span>
    :ready => <span class="badge success"><Icon name={icons.check}/>"Ready"</span>
  }
}

fn finding(standing: Standing, done: Int) -> Text {
  match standing {
    :ready => "You found all five portages, with no hints."
    :not_yet(:gave_up) => "You gave up, with {done} of {lakes} lakes finished."
    :not_yet(:second_sloppy) => "It ended on lake {done}, with a second Sloppy mark."
    :not_yet(:missed_portage) => "It ended on lake {done}, where you missed the portage."
    :not_yet(:bad_mark(stage, verdict)) =>
      "It ended on lake {done}, where your {stage.name} was marked “{verdict.title}”."
    else => "Five lakes with no hints show whether you’re ready for the trip."
  }
}

// Another tab may change the turn or her checkout while she's being asked, so these two first
// settle who's meant, and how she stands.
fn ask_to_begin() {
  asked = saved.whose_turn
  warning = if asked.standing() == :ready {
    "You’ll no longer be “Ready” unless you pass this one. "
  } else {
    ""
  }

  is_sure = await dialog.confirm(
    "Begin {asked.name}’s checkout?",
    detail: "{warning}You’ll cross five lakes with no hints. "
      + "To be Ready, you have to find all five portages, "
      + "and your fifteen marks must all be Accurate, or all but one that’s Sloppy. "
      + "It ends at the first landing that rules that out.",
    accept: "Begin",
  )
  if is_sure { questions.begin_checkout(asked) }
}

fn ask_to_give_up() {
  asked = saved.whose_turn
  is_sure = await dialog.confirm(
    "Give up {asked.name}’s checkout?",
    detail: "It ends as “Not yet”. You can begin another whenever you like.",
    accept: "Give it up",
    decline: "Keep going",
    is_destructive: true,
  )
  if is_sure { questions.give_up(asked) }
}
