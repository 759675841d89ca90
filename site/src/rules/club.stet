// The club's members, where they stand, and which of them vote.
import ./point { Point }

pub data Member { key name: Text, at: Point, is_home: Bool = false }

pub const size = 45

// A member's place in alphabetical order.
pub type MemberNumber = Int where 0 <= it < size

// There are three loose camps and a few people in between. The number is odd, so that no
// head-to-head match is drawn while everyone votes.
pub const usual_members: List<Member> = [
  Member { name: "Farid", at: Point(12, 19) },
  Member { name: "Fiona", at: Point(14, 37) },
  Member { name: "Gita", at: Point(16, 25) },
  Member { name: "Gwen", at: Point(19, 21) },
  Member { name: "Hamish", at: Point(19, 29) },
  Member { name: "Hana", at: Point(19, 37) },
  Member { name: "Idris", at: Point(22, 10) },
  Member { name: "Ines", at: Point(24, 30) },
  Member { name: "Ivo", at: Point(25, 15) },
  Member { name: "Jamal", at: Point(25, 20) },
  Member { name: "June", at: Point(28, 24) },
  Member { name: "Kai", at: Point(29, 44) },
  Member { name: "Kofi", at: Point(33, 13) },
  Member { name: "Lars", at: Point(33, 29) },
  Member { name: "Leila", at: Point(39, 19) },
  Member { name: "Luis", at: Point(41, 62) },
  Member { name: "Margot", at: Point(43, 55) },
  Member { name: "Mei", at: Point(45, 50) },
  Member { name: "Milo", at: Point(46, 70) },
  Member { name: "Nadia", at: Point(49, 54) },
  Member { name: "Niamh", at: Point(51, 34) },
  Member { name: "Noor", at: Point(52, 58) },
  Member { name: "Olga", at: Point(53, 43) },
  Member { name: "Omar", at: Point(54, 69) },
  Member { name: "Otto", at: Point(56, 37) },
  Member { name: "Pia", at: Point(57, 49) },
  Member { name: "Priya", at: Point(57, 59) },
  Member { name: "Quinn", at: Point(59, 66) },
  Member { name: "Rafa", at: Point(62, 29) },
  Member { name: "Rosa", at: Point(62, 53) },
  Member { name: "Ruth", at: Point(63, 17) },
  Member { name: "Sami", at: Point(64, 48) },
  Member { name: "Sven", at: Point(67, 58) },
  Member { name: "Tess", at: Point(71, 29) },
  Member { name: "Tomas", at: Point(73, 23) },
  Member { name: "Uma", at: Point(76, 44) },
  Member { name: "Una", at: Point(77, 34) },
  Member { name: "Vera", at: Point(78, 19) },
  Member { name: "Vik", at: Point(78, 29) },
  Member { name: "Walt", at: Point(80, 14) },
  Member { name: "Wren", at: Point(81, 43) },
  Member { name: "Xavi", at: Point(84, 28) },
  Member { name: "Yara", at: Point(85, 34) },
  Member { name: "Yusuf", at: Point(87, 22) },
  Member { name: "Zoe", at: Point(91, 30) },
]

expect usual_members.map(it => it.name) == usual_members.map(it => it.name).sorted()

pub type Club { pub readonly members: List<Member> }
  claim @members.size == size
  claim every i in 0..size { @members[i].name == usual_members[i].name }
  // Somebody always votes.
  claim any member in @members { not member.is_home }

pub fn usual() -> Club {
  claim result.members == usual_members

  Club { members: usual_members }
}

// Where one member stands, and whether they vote.
pub data Seat { at: Point, is_home: Bool = false }

// The seats are in alphabetical order. Members past the end are at home in their usual spots.
pub fn seated(seats: [Seat]) -> Club? {
  claim (result is not none) == (seats.size <= size and any seat in seats { not seat.is_home })
  claim if result is some(club) {
    every i, member in club.members {
      member.name == usual_members[i].name
        and if i < seats.size {
          member.at == seats[i].at and member.is_home == seats[i].is_home
        } else {
          member.at == usual_members[i].at and member.is_home
        }
    }
  }

  if seats.size > size or seats.all(seat => seat.is_home) { return none }
  members = List.filled_by(size, i => {
    seat = seats.get(i) else Seat { at: usual_members[i].at, is_home: true }
    Member { name: usual_members[i].name, at: seat.at, is_home: seat.is_home }
  })

  Club { members }
}

pub fn Club.voters(self) -> List<Member> {
  claim result.size >= 1
  claim every it: Member { result.has(it) == (@members.has(it) and not it.is_home) }

  @members.filter(member => not member.is_home)
}

pub fn Club.move(edit self, number: MemberNumber, to: Point) {
  claim every i, was in old @members {
    @members[i] == if i == number { Member { ..was, at: to } } else { was }
  }

  @members[number].at = to
}

pub fn Club.can_send_home(self, number: MemberNumber) -> Bool {
  claim result == any i in 0..size { i != number and not @members[i].is_home }

  for i, member in @members {
    if i != number and not member.is_home { return true }
  }

  false
}

// Does nothing if this is the last voter.
pub fn Club.send_home(edit self, number: MemberNumber) {
  spec goes = old @can_send_home(number)
  claim every i, was in old @members {
    @members[i] == if i == number and goes { Member { ..was, is_home: true } } else { was }
  }

  if @can_send_home(number) { @members[number].is_home = true }
}

pub fn Club.bring_back(edit self, number: MemberNumber) {
  claim every i, was in old @members {
    @members[i] == if i == number { Member { ..was, is_home: false } } else { was }
  }

  @members[number].is_home = false
}

test "the last voter can't be sent home, and a member comes back wherever they were moved to" {
  var club = usual()
  for number in 0..size { club.send_home(number) }
  expect club.voters().map(it => it.name) == ["Zoe"]
  club.move(1, Point(0, 0))
  club.bring_back(1)
  club.send_home(44)
  expect club.voters() == [Member { name: "Fiona", at: Point(0, 0) }]
}
