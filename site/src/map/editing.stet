// The last map's "Edit the club" switch, and the member who's selected while it's on.
import ../rules/club { MemberNumber }

pub type Editing = off | on(selected: MemberNumber)

const first_member = 0

pub fn Editing.switched(is_on: Bool) -> Editing {
  if is_on { :on(first_member) } else { :off }
}

pub fn Editing.selected(self) -> MemberNumber? {
  if self is :on(number) { number } else { none }
}
