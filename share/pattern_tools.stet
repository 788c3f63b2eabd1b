// Most rugs are symmetrical, so a designer can type one corner and have the rest filled in.
import ./design { Row }

pub table Tool  | label: Str {
  mirror_across | "Mirror across"
  mirror_up     | "Mirror upward"
  flip          | "Turn upside down"
}

// A mirror doesn't repeat the last knot or row, which becomes the middle of the rug.
pub fn Tool.apply(self, rows: [Row]) -> List<Row> {
  match self {
    :mirror_across => rows.map(row => Row(mirrored(row.bytes).utf8_lossy()))
    :mirror_up => mirrored(rows)
    :flip => rows.reversed()
  }
}

fn mirrored<T: Copy + Owned>(items: [T]) -> List<T> {
  items + items[..max(0, items.size - 1)].reversed()
}

expect Tool.mirror_across.apply(["RBC", "GGB"]) == ["RBCBR", "GGBGG"]
expect Tool.mirror_up.apply(["RB", "GG", "CB"]) == ["RB", "GG", "CB", "GG", "RB"]
expect Tool.flip.apply(["RB", "GG", "CB"]) == ["CB", "GG", "RB"]

// A small medallion rug, to show what a pattern looks like.
pub fn example() -> List<Row> {
  Tool.mirror_up.apply(Tool.mirror_across.apply(example_corner))
}

const example_corner: List<Row> = [
  "NNNNNNNNNNNNNNNNNN",
  "NCCCCRCCCCCBCCCCCR",
  "NCRCRRRCCCBBBCCCRR",
  "NCCCCRCCCCCBCCCCCR",
  "NCBCNNNNNNNNNNNNNN",
  "NBBBNYYBBBCRRRRRRR",
  "NCBCNYBBBCRRRRRRRR",
  "NCCCNBBBCRRRRRRRRR",
  "NCCCNBBCRRRRRRRRRR",
  "NCCCNBCRRRRRRRRRRR",
  "NCRCNCRRRRRRRRRRRR",
  "NRRRNRRRRRRCRRRRRR",
  "NCRCNRRRRRCRCRRRRN",
  "NCCCNRRRRRRCRRRRNN",
  "NCCCNRRRRRRRRRRNNY",
  "NCCCNRRRRRRRRRNNYB",
  "NCBCNRRRRRRRRNNYBB",
  "NBBBNRRRRRRRNNYBBB",
  "NCBCNRRRRRRNNYBBBC",
  "NCCCNRRRRRNNYBBBCC",
  "NCCCNRRRRNNYBBBCCR",
  "NCCCNRRRNNYBBBCCRR",
  "NCRCNRRNNYBBBCCRRY",
  "NRRRNRNNYBBBCCRRYY",
]
