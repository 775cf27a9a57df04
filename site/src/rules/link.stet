// A practice line as the query of an address, such as
// week=1&practise=tuesday&rope=11&washing=socks-1-1.5_quilt-24-3.5
import url { Param }
import ./days { Day }
import ./deal { deal, links_per_mark }
import ./line { Garment, Kilograms, Kind, Line, Links }
import ./setup { Setup }
import ./week { WeekNumber }

pub data Link { number: WeekNumber, day: Day, setup: Setup }

// `name` is what the query calls it.
pub type Part = week | practise | rope | washing

// Why a link can't be opened.
pub type Refusal =
  | missing(Part)
  | repeated(Part)
  | unreadable(Part)
  | outside_limits
  | not_handed_in(Day)

pub fn Link.query(self) -> Text {
  url.build_query(Part.all.map(part => Param { name: part.name, value: @written(part) }))
}

fn Link.written(self, part: Part) -> Text {
  match part {
    :week => "{@number}"
    :practise => @day.name
    :rope => write_metres(@setup.line.links)
    :washing => @setup.line.garments.map(write_garment).join("_")
  }
}

fn write_garment(garment: Garment) -> Text {
  "{garment.kind.name}-{garment.kilograms}-{write_metres(garment.peg)}"
}

// Two marks make a metre.
fn write_metres(links: Size) -> Text {
  marks = links / links_per_mark
  if marks % 2 == 0 { "{marks / 2}" } else { "{marks / 2}.5" }
}

// A week alone is a link to that week, and not to a line.
pub fn is_to_a_line(query: Str) -> Bool {
  url.parse_query(query).any(param => Part.from_name(param.name) is some(part) and part != :week)
}

pub fn Link.read(query: Str) -> Link {
  params = url.parse_query(query)
  number = read_week(value_of(params, :week)) else fail Refusal.unreadable(:week)
  day = Day.from_name(value_of(params, :practise)) else fail Refusal.unreadable(:practise)
  length = read_metres(value_of(params, :rope)) else fail Refusal.unreadable(:rope)
  garments = read_washing(value_of(params, :washing))

  links = Links.of(length) else fail Refusal.outside_limits
  line = Line { ..deal(number, day).line, links, garments }
  Link { number, day, setup: Setup.of(line) else fail Refusal.outside_limits }
}

fn value_of(params: [Param], part: Part) -> Text {
  match params.filter(param => param.name == part.name) {
    [] => fail Refusal.missing(part)
    [only] => only.value
    else => fail Refusal.repeated(part)
  }
}

fn read_week(text: Str) -> WeekNumber? { WeekNumber.of(try read_whole(text)) }

fn read_washing(text: Str) -> List<Garment> {
  var garments = List<Garment>()
  for piece in text.split('_') {
    (kind, weight, peg) = read_garment(piece) else fail Refusal.unreadable(:washing)
    kilograms = Kilograms.of(weight) else fail Refusal.outside_limits
    garments.push(Garment { kind, kilograms, peg })
  }

  garments
}

fn read_garment(text: Str) -> (Kind, u32, Size)? {
  (kind, some(numbers)) = text.cut('-') else return none
  (weight, some(place)) = numbers.cut('-') else return none
  (try Kind.from_name(kind), try read_whole(weight), try read_metres(place))
}

// The answer is in links.
fn read_metres(text: Str) -> Size? {
  (whole, fraction) = text.cut('.')
  if fraction is some(digits) and digits != "5" { return none }
  marks = 2 * Int(try read_whole(whole)) + if fraction is none { 0 } else { 1 }
  marks * links_per_mark
}

// It takes no sign, and no zero in front.
fn read_whole(text: Str) -> u32? {
  number = try u32.of(try text.to_int())
  if "{number}" == text { number } else { none }
}
