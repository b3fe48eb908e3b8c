// The codes that trainees join a class with. They're written on a board or read aloud, so they
// leave out the letters that look like digits.
import sha256

const alphabet = "0123456789ABCDEFGHJKMNPQRSTVWXYZ"

// Makes a code such as "7KQ2-M9XD" from a seed that nobody can guess.
pub fn from_seed(seed: Str) -> Text {
  var code = ""
  for i, byte in sha256.sha256(seed)[..8] {
    if i == 4 { code.add("-") }
    code.add("{Char(alphabet[byte % 32])}")
  }

  code
}

// Forgives the ways in which a code is mistyped, so that two codes can be compared.
pub fn plain(typed: Str) -> Text {
  letters = typed.upper_ascii().replace("-", "").replace(" ", "")
  letters.replace("O", "0").replace("I", "1").replace("L", "1")
}

expect plain(" 7kq2 m9xd") == plain("7KQ2-M9XD")
expect plain("OIL0-1234") == "01101234"
expect from_seed("a").size == 9 and from_seed("a") != from_seed("b")
