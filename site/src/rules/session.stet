// One visit to practice: a day's line as the player has changed it, their sketch and the drop.
import ./days { Day }
import ./deal { deal }
import ./link { Link, Refusal, has_posts_of }
import ./pad { Input, Pad }
import ./round { Round }
import ./setup { Change, Setup }
import ./verdict { Drop }
import ./week { Week, WeekNumber }

pub type Session {
  pub readonly number: WeekNumber,
  pub readonly day: Day,
  pub readonly dealt: Round,
  pub readonly setup: Setup,
  pub readonly pad: Pad,
  pub readonly drop: Drop? = none,
}
  claim identical(@dealt, deal(@number, @day)) and has_posts_of(@setup.line, @dealt.line)
  // What was let go is the very line that's shown, over the gorge. A Round keeps the other rules.
  claim if @drop is some(drop) {
    identical(drop.round.line, @setup.line) and identical(drop.round.ground, @setup.ground())
  }

pub fn Session.open(week: Week, day: Day) -> Session? {
  // It opens on just the days whose sketches have been handed in, so it gives no answer away.
  claim (result is not none) == (Int(day) < week.sketches.size)
  claim if result is some(session) {
    session.number == week.number
      and session.day == day
      and identical(session.dealt, deal(week.number, day))
      and identical(session.setup.line, session.dealt.line)
      and session.drop is none
  }

  if week.sketches.get(Int(day)) is none { return none }
  dealt = deal(week.number, day)
  Session { number: week.number, day, dealt, setup: as_dealt(dealt), pad: Pad(dealt.line) }
}

pub fn Session.follow(week: Week, link: Link) -> Session {
  require week.number == link.number

  // A link is no way round handing in.
  claim succeeds == (Int(link.day) < week.sketches.size)
  claim if succeeds { identical(result.link(), link) and result.drop is none }

  opened = Session.open(week, link.day) else fail Refusal.not_handed_in(link.day)
  Session { ..opened, setup: link.setup }
}

// A link that's copied opens the very line that it was copied from, for anyone who may practise it.
pub proof fn a_copied_link_opens_the_same_line(copied: Session, theirs: Week) {
  require theirs.number == copied.number and Int(copied.day) < theirs.sketches.size
  claim not (Session.follow(theirs, Link.read(copied.link().query())) fails _)
  claim if Session.follow(theirs, Link.read(copied.link().query())) returns opened {
    identical(opened.setup.line, copied.setup.line) and identical(opened.dealt, copied.dealt)
  }

  link.reads_back(copied.link())
}

fn as_dealt(round: Round) -> Setup {
  Setup.of(round.line) else panic("A line that's dealt is within the limits.")
}

pub fn Session.link(self) -> Link { Link(@number, @day, @setup) }

pub fn Session.is_changed(self) -> Bool { @setup.line != @dealt.line }

pub fn Session.use_pad(edit self, input: Input) {
  if @drop is none { @pad.apply(input) }
}

// A change that's stopped before it starts leaves the rope hanging.
pub fn Session.change(edit self, change: Change) {
  claim if old @drop is none { identical(@pad, old @pad) }

  var changed = @setup
  changed.apply(change)
  if changed == @setup { return }
  if @drop is not none { @try_again() }
  @setup = changed
}

// Returns whether the rope was let go.
pub fn Session.let_go(edit self) -> Bool {
  claim result == (old @drop is none and @setup.prospect() is :clear(_))
  claim if result { @drop is not none } else { identical(self, old self) }

  if @drop is not none { return false }
  :clear(round) = @setup.prospect() else return false
  @drop = Drop { round, sketch: if @pad.sketch.is_blank() { none } else { @pad.sketch.curve() } }
  true
}

pub fn Session.try_again(edit self) {
  @drop = none
  @pad = Pad(@dealt.line)
}

pub fn Session.start_over(edit self) {
  claim @drop is none and identical(@setup.line, @dealt.line)

  @try_again()
  @setup = as_dealt(@dealt)
}
