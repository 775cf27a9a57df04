// Reads the query of an address, and writes a practice line as one, such as
// week=1&practise=tuesday&rope=11&washing=socks-1-1.5_quilt-24-3.5
import url { Param }
import ./days { Day }
import ./deal { deal }
import ./line { Garment, Kilograms, Kind, Line, Links }
import ./notches { links_per_notch }
import ./setup { Setup }
import ./week { WeekNumber }

pub type Link { pub readonly number: WeekNumber, pub readonly day: Day, pub readonly setup: Setup }
  // The posts are the day's, so the query needn't hold them.
  claim has_posts_of(@setup.line, deal(@number, @day).line)

pub fn Link.new(number: WeekNumber, day: Day, setup: Setup) -> Link {
  proved require has_posts_of(setup.line, deal(number, day).line)

  Link { number, day, setup }
}

pub spec fn has_posts_of(line: Line, dealt: Line) -> Bool {
  identical(line.left, dealt.left) and identical(line.right, dealt.right)
}

// `name` is what the query calls it.
pub type Part = week | practise | rope | washing

// Why a link can't be opened.
pub type Refusal =
  | missing(Part)
  | repeated(Part)
  | unreadable(Part)
  | outside_limits
  | not_handed_in(Day)

pub fn Link.query(self) -> Text {
  url.build_query(Part.all.map(part => Param { name: part.name, value: @written(part) }))
}

fn Link.written(self, part: Part) -> Text {
  match part {
    :week => "{@number}"
    :practise => @day.name
    :rope => write_metres(@setup.line.links)
    :washing => @setup.line.garments.map(write_garment).join("_")
  }
}

fn write_garment(garment: Garment) -> Text {
  "{garment.kind.name}-{garment.kilograms}-{write_metres(garment.peg)}"
}

// Two notches make a metre.
fn write_metres(links: Size) -> Text {
  notches = links / links_per_notch
  if notches % 2 == 0 { "{notches / 2}" } else { "{notches / 2}.5" }
}

// What an address asks for. Anything in its query that isn't a Part is ignored.
pub type Request =
  // It has none of the parts, as in ?from=chat.
  | just_the_page
  // It has some, but no week that can be read, as in ?week=01 or ?rope=11.
  | bad_week
  // It has a week and no other part, as in ?week=1.
  | week(number: WeekNumber)
  // It has a week and more, which isn't a line that can be practised, as in ?week=1&rope=11.
  | bad_line(number: WeekNumber, why: Refusal)
  | line(link: Link)

pub fn Request.read(query: Str) -> Request {
  // It names the week that `week_in` reads, and the line that `Link.read` does, or else none.
  claim result.named_week() == week_in(query)
  claim if Link.read(query) returns link {
    result is :line(asked) and identical(asked, link)
  } else {
    result is not :line(_)
  }

  parts = url.parse_query(query).filter_map(param => Part.from_name(param.name))
  if parts.is_empty() { return :just_the_page }
  number = week_in(query) else return :bad_week
  if parts.all(part => part == :week) { return :week(number) }
  link = Link.read(query) catch why { return :bad_line(number, why) }
  :line(link)
}

pub fn Request.named_week(self) -> WeekNumber? {
  match self {
    :just_the_page | :bad_week => none
    :week(number) | :bad_line(number, _) => number
    :line(link) => link.number
  }
}

// The one rule for a link's week, whether or not it has a line too.
fn week_in(query: Str) -> WeekNumber? {
  // A week is read exactly when it's given once, as the page writes it. So no other is ever opened.
  spec given = url.parse_query(query).filter(param => param.name == "week")
  claim every number: WeekNumber {
    (result == number) == (given.size == 1 and given[0].value == "{number}")
  }

  text = value_of(url.parse_query(query), :week) catch _ { return none }
  WeekNumber.of(try read_whole(text))
}

pub fn Link.read(query: Str) -> Link {
  // Nothing is guessed or put right. Each part was there once, just as a copy would have it.
  claim if succeeds {
    every part: Part {
      given = url.parse_query(query).filter(param => param.name == part.name)
      given.size == 1 and given[0].value == result.written(part)
    }
  }

  params = url.parse_query(query)
  number = week_in(query) else fail Refusal.unreadable(:week)
  day = Day.from_name(value_of(params, :practise)) else fail Refusal.unreadable(:practise)
  length = read_metres(value_of(params, :rope)) else fail Refusal.unreadable(:rope)
  garments = read_washing(value_of(params, :washing))

  links = Links.of(length) else fail Refusal.outside_limits
  line = Line { ..deal(number, day).line, links, garments }
  Link { number, day, setup: Setup.of(line) else fail Refusal.outside_limits }
}

fn value_of(params: [Param], part: Part) -> Text {
  match params.filter(param => param.name == part.name) {
    [] => fail Refusal.missing(part)
    [only] => only.value
    else => fail Refusal.repeated(part)
  }
}

fn read_washing(text: Str) -> List<Garment> {
  claim if succeeds { result.map(write_garment).join("_") == text }

  pieces = text.split('_').list()
  garments = pieces.map(read_garment)
  prove garments.map(write_garment) == text.parts('_')
  garments
}

fn read_garment(text: Str) -> Garment {
  claim if succeeds { write_garment(result) == text }

  (kind, weight, peg) = read_fields(text) else fail Refusal.unreadable(:washing)
  Garment { kind, kilograms: Kilograms.of(weight) else fail Refusal.outside_limits, peg }
}

fn read_fields(text: Str) -> (Kind, u32, Size)? {
  (kind, some(numbers)) = text.cut('-') else return none
  (weight, some(place)) = numbers.cut('-') else return none
  (try Kind.from_name(kind), try read_whole(weight), try read_metres(place))
}

// The answer is in links.
fn read_metres(text: Str) -> Size? {
  claim if result is some(links) { write_metres(links) == text }

  (whole, fraction) = text.cut('.')
  if fraction is some(digits) and digits != "5" { return none }
  notches = 2 * Int(try read_whole(whole)) + if fraction is none { 0 } else { 1 }
  notches * links_per_notch
}

// It takes no sign, and no zero in front.
fn read_whole(text: Str) -> u32? {
  number = try u32.of(try text.to_int())
  if "{number}" == text { number } else { none }
}

pub proof fn reads_back(link: Link) {
  claim not (Link.read(link.query()) fails _)
  claim if Link.read(link.query()) returns again { identical(again, link) }

  part_reads_back(link, :week)
  part_reads_back(link, :practise)
  part_reads_back(link, :rope)
  part_reads_back(link, :washing)
  whole_reads_back(u32(link.number))
  metres_read_back(link.setup.line.links)
  washing_reads_back(link.setup.line.garments, link.written(:washing))
}

proof fn part_reads_back(link: Link, part: Part) {
  claim value_of(url.parse_query(link.query()), part) returns value and value == link.written(part)
}

proof fn washing_reads_back(garments: List<Garment>, text: Str) {
  require garments.size > 0 and text == garments.map(write_garment).join("_")
  require every garment in garments { garment.peg % 2 == 0 and garment.peg <= 100 }
  claim read_washing(text) returns washing and washing == garments

  prove every garment in garments {
    read_garment(write_garment(garment)) returns again
      and again == garment
      and not write_garment(garment).has('_')
  } by {
    garment_reads_back(garment)
  }
}

proof fn garment_reads_back(garment: Garment) {
  require garment.peg % 2 == 0 and garment.peg <= 100
  claim read_garment(write_garment(garment)) returns again and again == garment
  claim not write_garment(garment).has('_')

  whole_reads_back(u32(garment.kilograms))
  metres_read_back(garment.peg)
}

proof fn metres_read_back(links: Size) {
  require links % 2 == 0 and links <= 100
  claim read_metres(write_metres(links)) == links and not write_metres(links).has('_')
}

proof fn whole_reads_back(number: u32) { claim read_whole("{number}") == number }
