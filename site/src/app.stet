// How the Washing Hangs: sketch the curve of a loaded washing line, and then see the real one.
import widgets/toasts
import ./board { Board }
import ./calendar { Calendar }
import ./progress
import ./summary { Summary }

view Page() {
  <div class="page">
    <header><h1>"How the Washing Hangs"</h1><Calendar/></header>
    if progress.this_week.today() is none { <Summary/> } else { <Board/> }
    <toasts.ToastList/>
  </div>
}
