// Writes a lineup of all five candidates as a short text for a link, and reads it back. In
// "25_68.11_82.62.out_…", the reach comes first, and then each candidate's place.
import ./election { Name, Reach }
import ./lineup { Lineup }
import ./point { Across, Down, Point }

must not panic

pub fn write(lineup: Lineup) -> Text {
  places = lineup.candidates.map(
    it => "{it.at.x}.{it.at.y}{if lineup.is_standing(it.name) { "" } else { ".out" }}"
  )
  "{lineup.reach}_{places.join("_")}"
}

pub fn parse(code: Str) -> Lineup? {
  (reach, some(rest)) = code.cut('_') else return none
  parts = rest.split('_').list()
  places = parts.filter_map(parse_place)
  if parts.size != Name.all.size or places.size != parts.size { return none }

  var lineup = Lineup(places)
  lineup.reach = try Reach.of(try reach.to_int())
  for i, name in Name.all {
    if not parts[i].ends_with(".out") { continue }
    if not lineup.can_withdraw(name) { return none }
    lineup.withdraw(name)
  }

  lineup
}

fn parse_place(part: Str) -> Point? {
  (x, some(y)) = (part.strip_suffix(".out") else part).cut('.') else return none
  Point(try Across.of(try x.to_int()), try Down.of(try y.to_int()))
}

test "a code gives back the same election" (places: [Point; 5], gone: List<Name>, reach: Reach) {
  var lineup = Lineup(places)
  lineup.reach = reach
  for name in gone { lineup.withdraw(name) }
  expect parse(write(lineup))?.election() == lineup.election()
}

test "a code is read as it's written, or else refused" {
  endings = [
    each("", ".out"), each("", ".out"), each("", ".out"), each("", ".out"), each("", ".out"),
  ]
  (reach, place) = (each(9, 10, 60, 61), each("0.0", "100.80", "101.80", "100.81", "-1.0"))
  code = "{reach}_{endings.map(it => "{place}{it}").join("_")}"
  if parse(code) is some(lineup) { expect write(lineup) == code }
}

expect parse(each("", "25_1.1", "25_1.1_2.2_3.3_4.4_5.81", "9_1.1_2.2_3.3_4.4_5.5")) is none
expect parse("25_1.1.out_2.2.out_3.3.out_4.4.out_5.5.out") is none
