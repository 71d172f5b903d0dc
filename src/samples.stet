// What a projector is sent for each point of a frame.
import codec
import ./field { Point }

pub data Color { red: u8, green: u8, blue: u8 }

// Where the mirrors are aimed, and what the lasers emit. Both are held until the next sample.
pub data Sample { aim: Point, color: Color }

pub const dark = Color { red: 0, green: 0, blue: 0 }

pub fn Sample.is_lit(self) -> Bool { @color != dark }

pub Color is Shown {
  fn text(self) -> Text { "#{codec.hex([@red, @green, @blue])}" }
}

pub Color is FromText {
  misfit = "must be a color such as #ff8000"

  fn read(text: Str) -> Color? {
    [red, green, blue] = try codec.from_hex(try text.strip_prefix("#")) else return none
    Color { red, green, blue }
  }
}

expect Color.read("#Ff8001") == Color { red: 255, green: 128, blue: 1 }
expect ["", "ff8000", "#ff80", "#ff800000", "#gg8000"].all(text => Color.read(text) is none)
