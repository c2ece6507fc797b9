// The changes to the world that someone has asked for. They wait here for the next frame.
import ../tools { Stroke }

// Which tree to plant.
pub type Planting = next | same

pub type Order = stroke(Stroke) | set_all_links(is_open: Bool) | plant(Planting)

var waiting: List<Order> = []

pub fn give(change: Order) { @waiting.push(change) }
pub fn are_waiting() -> Bool { not @waiting.is_empty() }
pub fn take_all() -> List<Order> { replace(edit @waiting, []) }
