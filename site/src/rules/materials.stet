// How each material answers to the ball's speed. Nothing here knows about holes, so the thresholds
// are the same on all of them.

// Speeds are whole millimeters a second, so that a threshold is met or missed exactly.
pub const top_speed = 6500
pub type Speed = Int where 0 <= it <= top_speed

pub type Footing = firm | bogging | sinking

// Between its two speeds a liquid is half set, and the ball bogs down in it.
pub type Response =
  | steady
  | hardens(bogs_from: Speed, firm_from: Speed)
  | yields(bogs_from: Speed, sinks_from: Speed)

pub table Material | label: Str   | response: Response {
  turf             | "Turf"       | :steady
  cornstarch       | "Cornstarch" | :hardens(1000, 2000)
  custard          | "Custard"    | :hardens(2000, 3000)
  blue_gel         | "Blue gel"   | :yields(2000, 2500)
  berry_gel        | "Berry gel"  | :yields(3500, 4000)
}

pub fn Material.hardens(self) -> Bool { @response is :hardens(_, _) }
pub fn Material.is_gel(self) -> Bool { @response is :yields(_, _) }

pub fn Material.footing(self, speed: Speed) -> Footing {
  match @response {
    :steady => :firm
    :hardens(bogs_from, _) if speed < bogs_from => :sinking
    :hardens(_, firm_from) => if speed < firm_from { :bogging } else { :firm }
    :yields(bogs_from, _) if speed < bogs_from => :firm
    :yields(_, sinks_from) => if speed < sinks_from { :bogging } else { :sinking }
  }
}

pub fn Material.holds_a_still_ball(self) -> Bool {
  claim result == (self == :turf or @is_gel())

  @footing(0) == :firm
}

// The speeds from `from` up to, but not including, `below`.
pub data Band { from: Int, below: Int, footing: Footing }

pub fn Band.has(self, speed: Int) -> Bool { @from <= speed < @below }

// The thresholds as the page displays them, from slow to fast.
pub fn Material.bands(self) -> List<Band> {
  match @response {
    :steady => [Band { from: 0, below: top_speed + 1, footing: :firm }]
    :hardens(low, high) => three_bands(:sinking, low, high, :firm)
    :yields(low, high) => three_bands(:firm, low, high, :sinking)
  }
}

fn three_bands(slow: Footing, low: Speed, high: Speed, fast: Footing) -> List<Band> {
  [
    Band { from: 0, below: low, footing: slow },
    Band { from: low, below: high, footing: :bogging },
    Band { from: high, below: top_speed + 1, footing: fast },
  ]
}

// Every speed is in a displayed band, and the ground does what that band says.
pub proof fn bands_tell_the_truth(material: Material, speed: Speed) {
  claim any band in material.bands() { band.has(speed) }
  claim every band in material.bands() {
    if band.has(speed) { band.footing == material.footing(speed) }
  }
}

// These are the figures in README.md's table.
pub proof fn thresholds_are_as_published(speed: Speed) {
  claim Material.turf.footing(speed) == :firm
  claim (Material.cornstarch.footing(speed) == :sinking) == (speed < 1000)
    and (Material.cornstarch.footing(speed) == :firm) == (speed >= 2000)
  claim (Material.custard.footing(speed) == :sinking) == (speed < 2000)
    and (Material.custard.footing(speed) == :firm) == (speed >= 3000)
  claim (Material.blue_gel.footing(speed) == :sinking) == (speed >= 2500)
    and (Material.blue_gel.footing(speed) == :firm) == (speed < 2000)
  claim (Material.berry_gel.footing(speed) == :sinking) == (speed >= 4000)
    and (Material.berry_gel.footing(speed) == :firm) == (speed < 3500)
}

// More speed never hurts on a pool that hardens, and less speed never hurts on a gel.
pub proof fn liquids_are_true_to_type(material: Material, slow: Speed, fast: Speed) {
  require slow <= fast

  claim if material.hardens() {
    Int(material.footing(fast)) <= Int(material.footing(slow))
      and material.footing(0) == :sinking
      and material.footing(top_speed) == :firm
  }

  claim if material.is_gel() {
    Int(material.footing(slow)) <= Int(material.footing(fast))
      and material.footing(0) == :firm
      and material.footing(top_speed) == :sinking
  }
}

// This rounds down, so a speed that's just short of a threshold never reads as the threshold.
pub fn speed_text(speed: Int) -> Text { "{speed / 1000}.{speed % 1000 / 100}" }
