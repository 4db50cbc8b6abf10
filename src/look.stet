// Styles and drawing helpers that the parts of the screen share.
import extra/tui { Frame, Style }
import ./outlook { Mark }

pub const plain = Style {}
pub const strong = Style { bold: true }
pub const muted = Style { dim: true }
pub const selected = Style { color: :cyan, bold: true }
pub const error = Style { color: :red, bold: true }
pub const outside = Style { color: :yellow }
pub const conflict = error
pub const undecided = Style { color: :magenta, bold: true }

pub fn style_of(mark: Mark) -> Style {
  match mark {
    :free | :canceled => muted
    :inside => Style { color: :green }
    :outside | :repeated => outside
    :pushed => error
    :undecided => undecided
  }
}

// The meetings' titles take this many columns at the left of the screen.
pub const margin_width = 22

// Draws text that's cut or padded to exactly `width` columns.
pub fn put_padded(edit frame: Frame, left: Int, top: Int, width: Size, text: Str, style: Style) {
  frame.put(left, top, " ".repeat(width), style)
  frame.put(left, top, tui.truncate(text, width), style)
}

pub fn put_rule(edit frame: Frame, top: Int) { frame.put(0, top, "─".repeat(frame.columns), muted) }

// The items from `first` up to `end`, out of a longer list.
pub data Visible { first: Size, end: Size }

// Chooses as many of `count` items as there's room for, with the selected one near the middle.
pub fn visible(count: Size, room: Int, cursor: Size) -> Visible {
  shown = min(count, max(room, 1))
  first = (cursor - shown / 2).clamp(0, count - shown)
  Visible { first, end: first + shown }
}
