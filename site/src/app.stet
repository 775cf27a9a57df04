// How the Washing Hangs: sketch the curve of a loaded washing line, and then see the real one.
import icons { Icon }
import widgets/dialog
import widgets/shortcuts
import widgets/toasts
import widgets/tooltips
import ./address
import ./board { Board }
import ./calendar { Calendar }
import ./copier { BrowserCopier, Copier }
import ./game
import ./help { Help }
import ./practice
import ./practice_board { PracticeBoard }
import ./presses
import ./progress
import ./summary { Summary }

with Copier = BrowserCopier {}

type Shortcut = undo | help

var shows_help = false
var listener = shortcuts.Listener()

live commands = [
  shortcuts.Command { id: Shortcut.undo, label: "Undo", keys: "mod+z" },
  shortcuts.Command { id: Shortcut.help, label: "How to play", keys: "?" },
]

fn run_shortcut(event: KeyEvent) {
  shortcut = @listener.press(event, @commands) else return
  match shortcut {
    :undo => if practice.current is none { game.use_pad(:undo) } else { practice.use_pad(:undo) }
    :help => @shows_help = true
  }
}

action leave_week() {
  skip if running

  is_under_way = progress.this_week.today() is not none and not progress.played_days.is_empty()
  if is_under_way {
    detail = "Your browser's Back button will return you to this one."
    if not await dialog.confirm("Start a new week?", detail: detail, accept: "Start") { return }
  }

  address.start_new_week()
}

view Page() {
  <div class="page" on.mount={presses.watch()} on.keydown={run_shortcut(event)}>
    <header>
      <div class="title">
        <h1>"How the Washing Hangs"</h1>
        <button
          class="ghost icon"
          aria-label="How to play"
          data-tip="How to play"
          on.click={@shows_help = true}
        >
          <Icon name={icons.circle_question_mark}/>
        </button>
        <button
          class="ghost icon"
          aria-label="New week"
          data-tip="New week"
          on.click={leave_week()}
        >
          <Icon name={icons.calendar_plus}/>
        </button>
      </div>
      <Calendar/>
    </header>
    if practice.current is some(session) {
      <PracticeBoard key={session.day} session={session}/>
    } else if progress.this_week.today() is none {
      <Summary/>
    } else {
      <Board/>
    }
    if @shows_help { <Help on.close={@shows_help = false}/> }
    <dialog.ConfirmDialog/>
    <toasts.ToastList/>
    <tooltips.Tooltips/>
  </div>
}
