// The choice of a thread to follow, and its account.
import ../inspector
import ../marks
import ../rules/thread { Thread, all_threads }
import ../story
import ../trial
import ../workshop

pub view Follower() {
  <div id="follower" class="follower" tabindex="-1">
    <div class="picker">
      <label for="followed">"Follow a thread"</label>
      <select
        id="followed"
        value={inspector.followed.map(option_for) else ""}
        on.change={choose(value)}
        on.keydown={keep_typing_here(event)}
      >
        <option value="">"None"</option>
        for option in all_threads().map(option_for) { <option value={option}>{option}</option> }
      </select>
      if inspector.followed is not none {
        <button class="small" on.click={inspector.put_down()}>"Put down"</button>
      }
    </div>
    <div id="account" aria-live="polite">
      if inspector.followed is some(thread) { <Account thread={thread}/> }
    </div>
    if inspector.followed is none {
      <p class="muted">"Or click one on the carpet. Click again for the one that crosses it."</p>
    }
  </div>
}

fn option_for(thread: Thread) -> Text { story.label(thread.way(), thread.index()) }

fn choose(option: Str) {
  match all_threads().first_where(thread => option_for(thread) == option) {
    some(thread) => inspector.follow(thread)
    none => inspector.put_down()
  }
}

// The "e" in a typed "Thread" is also the shortcut that skips to the end of the flight.
fn keep_typing_here(event: KeyEvent) {
  if not (event.ctrl or event.meta) { event.stop_propagation() }
}

view Account(thread: Thread) {
  live now = workshop.cloth.catches(thread)
  live account = marks.account_of(thread)

  <h3>{story.name_thread(workshop.pattern, thread)}</h3>
  if @account is some(account) and trial.on_screen is none {
    flown = account.flew_as
    if flown != thread {
      <p>"It flew as carpet {story.noun(flown.way())} {flown.index() + 1}."</p>
    }
    <p>"{count_catches(account.catches)} as flown, and {@now} as woven now."</p>
  } else {
    <p>"{count_catches(@now)} as woven."</p>
  }
  if @account is some(account) {
    for entry in account.entries key entry.stop {
      <p class.freed={entry.is_freed}>
        <strong>"{story.stop_title(entry.stop, workshop.course.route()[entry.stop])}: "</strong>
        {story.tell_entry(entry)}
      </p>
    }
  }
}

fn count_catches(count: Int) -> Text { count.with_noun("catch", "catches") }
