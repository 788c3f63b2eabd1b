// The yarns that a pattern's letters stand for.
import colors { Color }

pub type Letter = u8 where 'A' <= it <= 'Z'

pub type YarnName = Text
  where not it.is_blank() and it.char_count() <= 24, "Name the color in up to 24 characters."

pub data Yarn { name: YarnName, color: Color }

pub const letter_count = 26

// Every letter has a yarn, in the order of the alphabet, so no knot is ever without a color.
pub type Yarns = List<Yarn> where it.size == letter_count

pub fn position(letter: Letter) -> Int { Int(letter - 'A') }

pub const alphabet: List<Letter> = List.filled_by(letter_count, i => Letter('A' + u8(i)))

// What a new rug starts with. Each rug saves its own copy, which its designer can change.
pub const usual_yarns: Yarns = [
  dyed("apricot", "#e9a873"),
  dyed("blue", "#2f5d9b"),
  dyed("cream", "#efe2c4"),
  dyed("dark brown", "#4a3125"),
  dyed("ecru", "#cdbf9f"),
  dyed("fawn", "#b08d68"),
  dyed("green", "#46744b"),
  dyed("honey", "#c98f2b"),
  dyed("indigo", "#37357a"),
  dyed("jade", "#4fa088"),
  dyed("black", "#1f1c1b"),
  dyed("lilac", "#b49ac6"),
  dyed("maroon", "#661d26"),
  dyed("navy", "#22335c"),
  dyed("orange", "#d8702c"),
  dyed("pink", "#dd94a0"),
  dyed("quince", "#d6cb6a"),
  dyed("red", "#ad2e27"),
  dyed("slate", "#6f7984"),
  dyed("teal", "#22707a"),
  dyed("umber", "#7a5230"),
  dyed("violet", "#6d4390"),
  dyed("white", "#fbf8f1"),
  dyed("gray", "#a5a29c"),
  dyed("yellow", "#e6b93c"),
  dyed("sky blue", "#8fbbd9"),
]

fn dyed(name: YarnName, hex: Str) -> Yarn {
  Yarn { name, color: colors.parse(hex) else panic("the usual yarns have valid colors") }
}

test "each usual yarn begins with its letter, apart from black, gray and sky blue" {
  odd = alphabet.filter(letter => usual_yarns[position(letter)].name.upper_ascii()[0] != letter)
  expect odd == ['K', 'X', 'Z']
}
