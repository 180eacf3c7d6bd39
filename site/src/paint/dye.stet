// What each yarn is called, and how it looks.
import ../rules/pattern { Yarn }

pub data Dye { label: Literal, color: Literal, sheen: Literal }

pub table of(yarn: Yarn) -> Dye {
  :magic  => Dye { label: "Magic", color: "#ffc53d", sheen: "#fff6cf" }
  :madder => Dye { label: "Red", color: "#b3293a", sheen: "#d4525a" }
  :indigo => Dye { label: "Blue", color: "#2f3f97", sheen: "#5162bd" }
  :jade   => Dye { label: "Green", color: "#17867a", sheen: "#3fae9c" }
  :ash    => Dye { label: "Gray", color: "#b9b4c4", sheen: "#dcd8e4" }
}
