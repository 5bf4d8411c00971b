// The colors that the green, the strip and the legend share.
import ../rules/materials { Footing, Material }

pub const ink = "#1a1523"
pub const chalk = "#fff8ec"
pub const wood = "#d9a566"
pub const ball_orange = "#ff6b2c"

pub table body(material: Material) -> Literal {
  :turf       => "#3f9d5c"
  :cornstarch => "#f4efe4"
  :custard    => "#f8cb4d"
  :blue_gel   => "#3fb4ea"
  :berry_gel  => "#d9468f"
}

pub table shade(material: Material) -> Literal {
  :turf       => "#226b3c"
  :cornstarch => "#a89a80"
  :custard    => "#c2831a"
  :blue_gel   => "#1463b4"
  :berry_gel  => "#861a63"
}

pub table signal(footing: Footing) -> Literal {
  :firm    => "#7fe3a6"
  :bogging => "#ffb340"
  :sinking => "#ff5d6c"
}
