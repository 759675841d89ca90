// Writes the two codes in a link, and reads them back. The one for `map=` has all five candidates:
// in "25_68.11_82.62.out_…", the reach comes first, and then each candidate's place. The one for
// `club=`, "12.19_14.37.home_…", has each member's place in alphabetical order.
import ./club { Club, Member, Seat }
import ./election { Name, Reach }
import ./lineup { Lineup }
import ./point { Across, Down, Point }

must not panic

fn write_map(lineup: Lineup) -> Text {
  places = lineup.candidates.map(
    it => "{it.at.x}.{it.at.y}{if lineup.is_standing(it.name) { "" } else { ".out" }}"
  )
  "{lineup.reach}_{places.join("_")}"
}

fn parse_map(code: Str) -> Lineup? {
  (reach, some(rest)) = code.cut('_') else return none
  parts = rest.split('_').list()
  places = parts.filter_map(part => parse_place(part.strip_suffix(".out") else part))
  if parts.size != Name.all.size or places.size != parts.size { return none }

  var lineup = Lineup(places)
  lineup.reach = try Reach.of(try reach.to_int())
  for i, name in Name.all {
    if not parts[i].ends_with(".out") { continue }
    if not lineup.can_withdraw(name) { return none }
    lineup.withdraw(name)
  }

  lineup
}

pub fn write_club(club: Club) -> Text { club.members.map(write_seat).join("_") }

fn write_seat(member: Member) -> Text {
  "{member.at.x}.{member.at.y}{if member.is_home { ".home" } else { "" }}"
}

pub fn parse_club(code: Str) -> Club? { club.seated(try parse_seats(code.split('_').list())) }

fn parse_seats(parts: [Str]) -> List<Seat>? {
  claim (result is none) == any part in parts { parse_seat(part) is none }
  claim if result is some(seats) {
    seats.size == parts.size and every i, part in parts { parse_seat(part) == seats[i] }
  }

  var seats = List<Seat>()
  for part in parts { seats.push(try parse_seat(part)) }
  seats
}

fn parse_seat(part: Str) -> Seat? {
  Seat {
    at: try parse_place(part.strip_suffix(".home") else part),
    is_home: part.ends_with(".home"),
  }
}

pub proof fn a_club_reads_back(written: Club) {
  claim parse_club(write_club(written)) == written

  prove every member in written.members {
    parse_seat(write_seat(member)) == Seat { at: member.at, is_home: member.is_home }
      and not write_seat(member).has('_')
  } by {
    a_seat_reads_back(member)
  }

  if write_club(written).split('_').list() returns parts {
    prove parts.size == club.size
      and every i, part in parts { part == write_seat(written.members[i]) }
    if parse_seats(parts) returns found {
      seats = found else never
      prove every i, member in written.members {
        seats[i] == Seat { at: member.at, is_home: member.is_home }
      }

      opened = club.seated(seats) else never
      prove every i, member in written.members { opened.members[i] == member }
    }
  }
}

proof fn a_seat_reads_back(member: Member) {
  claim parse_seat(write_seat(member)) == Seat { at: member.at, is_home: member.is_home }
  claim not write_seat(member).has('_')
}

// The part of a link that comes after its "?".
pub fn write_query(lineup: Lineup) -> Text {
  map = "map={write_map(lineup)}"
  if lineup.club == club.usual() { map } else { "{map}&club={write_club(lineup.club)}" }
}

// A code that a link leaves out is as it is in `usual`. One that's unreadable spoils the link.
pub fn parse_query(map_part: Text?, club_part: Text?, usual: Lineup) -> Lineup? {
  var lineup = if map_part is some(code) { try parse_map(code) } else { usual }
  if club_part is some(code) { lineup.club = try parse_club(code) }
  lineup
}

fn parse_place(part: Str) -> Point? {
  (x, some(y)) = part.cut('.') else return none
  Point(try Across.of(try x.to_int()), try Down.of(try y.to_int()))
}

test "a code gives back the same election" (places: [Point; 5], gone: List<Name>, reach: Reach) {
  var lineup = Lineup(places)
  lineup.reach = reach
  for name in gone { lineup.withdraw(name) }
  expect parse_map(write_map(lineup))?.election() == lineup.election()
}

test "a code is read as it's written, or else refused" {
  endings = [
    each("", ".out"), each("", ".out"), each("", ".out"), each("", ".out"), each("", ".out"),
  ]
  (reach, place) = (each(9, 10, 60, 61), each("0.0", "100.80", "101.80", "100.81", "-1.0"))
  code = "{reach}_{endings.map(it => "{place}{it}").join("_")}"
  if parse_map(code) is some(lineup) { expect write_map(lineup) == code }
}

expect parse_map(each("", "25_1.1", "25_1.1_2.2_3.3_4.4_5.81", "9_1.1_2.2_3.3_4.4_5.5")) is none
expect parse_map("25_1.1.out_2.2.out_3.3.out_4.4.out_5.5.out") is none
expect parse_map("25_1.1.home_2.2_3.3_4.4_5.5") is none

test "a link gives back the same club and candidates" (
  places: [Point; 5],
  gone: Name,
  changes: List<(club.MemberNumber, Point, Bool)>,
) {
  var changed = club.usual()
  for (number, to, goes_home) in changes {
    changed.move(number, to)
    if goes_home { changed.send_home(number) }
  }

  expect parse_club(write_club(changed)) == changed

  var lineup = Lineup(places).with_club(changed)
  lineup.withdraw(gone)
  query = write_query(lineup)
  (map, club_part) = query.cut_text("&club=")
  expect parse_query(map.strip_prefix("map="), club_part, Lineup([Point(0, 0)])) == lineup
}

test "members past the end of a short code are at home in their usual spots" {
  short = parse_club("0.0.home_100.80") else panic("Fiona votes")
  expect short.voters().map(it => it.name) == ["Fiona"]
  expect write_club(short).starts_with("0.0.home_100.80_16.25.home_19.21.home_")
  expect write_club(short).ends_with("_91.30.home")
}

test "a club that's unreadable, too large, off the map or all at home is refused" {
  code = each(
    "",
    "60",
    "60.40_",
    "60.40_x",
    "60.40.out",
    "1.1_2.2.home.home",
    "101.40",
    "60.81",
    "-1.0",
    "1.1_101.40.home",
    "60.40.home",
  )
  expect parse_club(code) is none
  expect parse_club("{write_club(club.usual())}_1.1{each("", ".home")}") is none
}
