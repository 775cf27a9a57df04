// The line that's being practised, if any. It has a pad and a fall of its own, so the week's are
// left as they were, and each way in claims that it saves nothing.
import ./falling
import ./rules/days { Day }
import ./rules/link { Link }
import ./rules/pad { Input }
import ./rules/session { Session }
import ./rules/setup { Change }
import ./rules/week { Week }

pub var current: Session? = none
pub live rope = falling.rope(@current?.drop)

pub fn open(week: Week, day: Day) {
  claim never uses Storage.set

  opened = Session.open(week, day) else return
  @rope.stop_fall()
  @current = opened
}

// It fails if the link's day hasn't been handed in.
pub fn follow(week: Week, link: Link) {
  claim never uses Storage.set

  opened = Session.follow(week, link)
  @rope.stop_fall()
  @current = opened
}

pub fn close() {
  claim never uses Storage.set

  @rope.stop_fall()
  @current = none
}

// A rope that's coiled again stops falling.
fn change_session(change: fn(edit Session)) {
  claim never uses Storage.set

  edit changing = @current else return
  change(edit changing)
  if changing.drop is none { @rope.stop_fall() }
}

pub fn use_pad(input: Input) {
  claim never uses Storage.set

  change_session(it => it.use_pad(input))
}

pub fn change_line(change: Change) {
  claim never uses Storage.set

  change_session(it => it.change(change))
}

pub fn try_again() {
  claim never uses Storage.set

  change_session(it => it.try_again())
}

pub fn start_over() {
  claim never uses Storage.set

  change_session(it => it.start_over())
}

pub fn let_go() {
  claim never uses Storage.set

  edit changing = @current else return
  if changing.let_go() { @rope.play_fall() }
}
