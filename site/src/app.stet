// How the Washing Hangs: sketch the curve of a loaded washing line, and then see the real one.
import ./board { Board }
import ./calendar { Calendar }

view Page() {
  <div class="page">
    <header><h1>"How the Washing Hangs"</h1><Calendar/></header>
    <Board/>
  </div>
}
