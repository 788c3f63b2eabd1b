// A rug's design: its rows of knots, and the yarns that they're tied in.
import ./yarns { Letter, Yarn, Yarns, alphabet, position }

// The largest pattern has to fit twice in one request, as it was and as it's been edited.
pub const max_width = 400
pub const max_length = 800

// Each weaver needs at least one knot.
pub type Width = Int where 2 <= it <= max_width
pub type Length = Int where 1 <= it <= max_length

// A letter for each knot, from left to right.
pub type Row = Text where it.bytes.all(knot => 'A' <= knot <= 'Z')

// The rows in the order that they're woven.
pub type Pattern = List<Row>
  where 1 <= it.size <= max_length
    and 2 <= it[0].size <= max_width
    and it.all(row => row.size == it[0].size)

pub data Design { rows: Pattern, yarns: Yarns }

pub fn Design.width(self) -> Width { @rows[0].size }
pub fn Design.length(self) -> Length { @rows.size }
pub fn Design.size(self) -> (Int, Int) { (@width(), @length()) }

pub fn Design.yarn(self, letter: Letter) -> read Yarn {
  claim result == @yarns[letter - 'A']

  @yarns[position(letter)]
}

// The letters that these rows use, in the order of the alphabet.
pub fn letters_in(rows: [Row]) -> List<Letter> {
  claim every letter: Letter {
    result.has(letter) == any row in rows { row.bytes.has(letter) }
  }

  claim every i in 1..result.size { result[i - 1] < result[i] }

  alphabet.filter(letter => rows.any(row => row.bytes.has(letter)))
}
