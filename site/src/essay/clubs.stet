// The ready-made clubs that the last map offers.
import ../rules/club { Club, Seat }
import ../rules/point { Point }

pub table Preset | label: Str {
  usual          | "Usual club"
  two_camps      | "Two camps"
  one_crowd      | "One crowd"
  committee      | "Committee"
}

pub table of(preset: Preset) -> Club {
  :usual     => club.usual()
  :two_camps => two_camps
  :one_crowd => one_crowd
  :committee => committee
}

// These were scattered at random, more than four paces apart, so that no two dots overlap.
const two_camps = all_voting_at([
  Point(8, 43), Point(8, 60), Point(12, 46), Point(13, 17), Point(13, 30), Point(14, 39),
  Point(14, 58), Point(17, 35), Point(18, 28), Point(18, 56), Point(19, 21), Point(21, 32),
  Point(21, 65), Point(23, 37), Point(23, 52), Point(25, 20), Point(25, 44), Point(26, 26),
  Point(26, 34), Point(27, 40), Point(30, 31), Point(33, 26), Point(33, 39), Point(69, 44),
  Point(71, 59), Point(72, 41), Point(73, 24), Point(73, 49), Point(74, 30), Point(75, 55),
  Point(77, 47), Point(78, 42), Point(79, 30), Point(79, 37), Point(79, 51), Point(80, 19),
  Point(80, 24), Point(83, 34), Point(84, 40), Point(84, 50), Point(86, 31), Point(88, 27),
  Point(89, 64), Point(90, 52), Point(93, 32),
]) else panic("there are 45 spots")

const one_crowd = all_voting_at([
  Point(24, 35), Point(28, 22), Point(32, 38), Point(34, 50), Point(35, 32), Point(35, 42),
  Point(36, 58), Point(39, 21), Point(39, 26), Point(39, 49), Point(41, 39), Point(42, 32),
  Point(43, 44), Point(43, 59), Point(44, 51), Point(45, 28), Point(46, 39), Point(47, 48),
  Point(48, 24), Point(48, 34), Point(49, 42), Point(50, 57), Point(52, 37), Point(52, 51),
  Point(53, 28), Point(54, 47), Point(55, 42), Point(56, 31), Point(56, 64), Point(57, 20),
  Point(57, 38), Point(57, 52), Point(59, 47), Point(60, 25), Point(60, 56), Point(61, 42),
  Point(62, 15), Point(62, 35), Point(66, 48), Point(67, 41), Point(69, 60), Point(70, 32),
  Point(73, 24), Point(76, 40), Point(76, 49),
]) else panic("there are 45 spots")

const committee = only_voting([
  "Farid", "Gita", "Gwen", "Ines", "Luis", "Omar", "Otto", "Priya", "Walt",
]) else panic("these are members")

fn all_voting_at(spots: [Point]) -> Club? { club.seated(spots.map(at => Seat { at })) }

fn only_voting(names: [Text]) -> Club? {
  club.seated(club.usual_members.map(it => Seat { at: it.at, is_home: not names.has(it.name) }))
}
