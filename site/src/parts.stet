// The parts that water passes through. They meet at junctions, which are numbered from 0.
// Amounts of water are whole nanoliters.
import ./bore { Bore }

// The most that's moved through one part in one step. A negative amount goes backward.
pub type Amount = Int where -1_000_000_000 <= it <= 1_000_000_000

// Vessels run along the wood, and cross-links join those that lie side by side.
pub type Kind = vessel | cross_link

// Only vessels fill with air or are plugged, and only cross-links are cut.
pub type State = water | air | plugged | cut

// `carried` is what went from `from` to `to` in the last step.
pub data Pipe { kind: Kind, from: Size, to: Size, bore: Bore, state: State, carried: Int = 0 }

// `drawn` is what it took from the soil in the last step. Very dry soil takes water back.
pub data Root { junction: Size, drawn: Int = 0 }

// How far a leaf's pores are open, in thousandths.
pub type Opening = Int where 0 <= it <= 1000

// `limit` is the strain past which its pores close, and `breath` what it lost in the last step.
pub data Leaf { junction: Size, limit: Int, opening: Opening = 0, breath: Int = 0 }

// Water that a vessel pushed into a junction as it failed. The amount is negative if the vessel
// took it from there to refill.
pub data Spill { vessel: Size, junction: Size, amount: Int }

// The water that's inside the pipe. A cross-link is only a hole in a wall, and holds none.
pub fn Pipe.held(self) -> Int {
  if @kind == :vessel and @state == :water { bore.volume(@bore) } else { 0 }
}

// Whether its state is one that its kind can have.
pub fn Pipe.is_sound(self) -> Bool {
  if @kind == :vessel { @state != :cut } else { @state is :water | :cut }
}

// What each part added to one junction in the last step.
pub spec fn Pipe.gave(self, junction: Int) -> Int {
  (if @to == junction { @carried } else { 0 }) - (if @from == junction { @carried } else { 0 })
}

pub spec fn Root.gave(self, junction: Int) -> Int {
  if @junction == junction { @drawn } else { 0 }
}

pub spec fn Leaf.gave(self, junction: Int) -> Int {
  if @junction == junction { -@breath } else { 0 }
}

pub spec fn Spill.gave(self, junction: Int) -> Int {
  if @junction == junction { @amount } else { 0 }
}
