// Orders the tools' work, and remembers whether this tree has had any.
import ../tools { Stroke }
import ./orders

// This goes by the orders as they're given, since N can come before the frame that carries one out.
var has_used_tool = false

pub fn order_stroke(stroke: Stroke) {
  if stroke.tool != :look { @has_used_tool = true }
  orders.give(:stroke(stroke))
}

pub fn order_all_links(is_open: Bool) {
  @has_used_tool = true
  orders.give(:set_all_links(is_open))
}

// Whether any tool but Look has been used since this tree was planted.
pub fn is_worked_on() -> Bool { @has_used_tool }

pub fn forget() { @has_used_tool = false }
