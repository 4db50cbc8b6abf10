// Styles and drawing helpers that the parts of the screen share.
import extra/tui { Frame, Style }
import ./strips { Mark }
import ./troubles { Description }

pub const plain = Style {}
pub const strong = Style { bold: true }
pub const muted = Style { dim: true }
pub const selected = Style { color: :cyan, bold: true }
pub const error = Style { color: :red, bold: true }
pub const outside = Style { color: :yellow }
pub const conflict = error
pub const undecided = Style { color: :magenta, bold: true }

pub fn style_of(mark: Mark) -> Style {
  match mark {
    :no_meeting | :canceled => muted
    :inside => Style { color: :green }
    :outside | :repeated => outside
    :pushed => error
    :undecided => undecided
  }
}

// The meetings' titles take this many columns at the left of the screen.
pub const margin_width = 22

// Draws text that's cut or padded to exactly `width` columns.
pub fn put_padded(edit frame: Frame, left: Int, top: Int, width: Size, text: Str, style: Style) {
  frame.put(left, top, " ".repeat(width), style)
  frame.put(left, top, tui.truncate(text, width), style)
}

// On a screen this wide, a trouble's figures and dates are always whole.
const full_width = 80

// Draws a trouble, which has the rest of the screen's line.
pub fn put_trouble(edit frame: Frame, left: Size, top: Int, trouble: Description, style: Style) {
  room = max(frame.columns - left, 0)
  text = if frame.columns < full_width {
    tui.truncate(trouble.text(), room)
  } else {
    shortened(trouble, room)
  }

  frame.put(left, top, text, style)
}

// Cuts the name and the title to the greatest width at which it all fits, so the longer goes first.
fn shortened(trouble: Description, room: Size) -> Text {
  longest = max(tui.display_width(trouble.name), tui.display_width(trouble.title))
  var text = trouble.text(), width = min(longest, room)
  while tui.display_width(text) > room {
    width -= 1
    (name, title) = (tui.truncate(trouble.name, width), tui.truncate(trouble.title, width))
    text = Description { ..trouble, name, title }.text()
  }

  text
}

pub fn put_rule(edit frame: Frame, top: Int) { frame.put(0, top, "─".repeat(frame.columns), muted) }

// The items from `first` up to `end`, out of a longer list.
pub data Visible { first: Size, end: Size }

// Chooses as many of `count` items as there's room for, with the selected one near the middle.
pub fn visible(count: Size, room: Int, cursor: Size) -> Visible {
  shown = min(count, max(room, 1))
  first = (cursor - shown / 2).clamp(0, count - shown)
  Visible { first, end: first + shown }
}
