// Who sits where. A cup has its owner's color and initial.
import extra/tui { Color }
import ./circle { Cup }

pub data Friend { name: Text, color: Color }

pub const at_seat: [Friend; 6] = [
  Friend { name: "You", color: :numbered(231) },
  Friend { name: "Ada", color: :numbered(218) },
  Friend { name: "Bo", color: :numbered(75) },
  Friend { name: "Cy", color: :numbered(86) },
  Friend { name: "Di", color: :numbered(214) },
  Friend { name: "Ed", color: :numbered(141) },
]

pub fn initial(cup: Cup) -> Char { Char(at_seat[cup.owner].name[0]) }
