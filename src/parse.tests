import ./coupling { Coupling }
import ./samples { coupling_of, fermions, legs_of, sum_of }

const every_feature = """
  # A comment.
  particle Q copies 2 multiplicity 6
  particle ν_R'  # Another.

  sum cubes
  particle e2
  sum squares: -1/4 Q + 5/6 ν_R' - e2
  sum charges:2Q+0 e2
  limit 7
  """

test "reads particles, weights and a limit" {
  problem = read_problem(each(every_feature, "\u{feff}" + every_feature.replace("\n", "\r\n")))
  expect problem.names == ["Q.1", "Q.2", "ν_R'", "e2"]
  expect problem.limit == 7
  expect problem.sums == [
    sum_of(:cubes, [6, 6, 1, 1]),
    sum_of(:squares, [-18, -18, 10, -12]),
    sum_of(:charges, [12, 12, 0, 0]),
  ]
}

test "a term goes to the particle with just that name" {
  text = "particle ab\nparticle a\nparticle abc\nparticle A\nsum cubes: 4 A + 3 abc + 2 a + ab"
  problem = read_problem(text, 1)
  expect problem.names == ["ab", "a", "abc", "A"]
  expect problem.sums == [sum_of(:cubes, [1, 2, 3, 4])]
}

test "a limit that's passed in replaces the file's, or supplies it" {
  text = "particle x copies 5\nsum charges\nsum cubes\n" + each("", "limit 3")
  expect read_problem(text, 9) == fermions(5, 9)
}

test "a particle's limit may come anywhere among its options" {
  line = each(
    "particle limit limit 2 copies 2 multiplicity 3",
    "particle limit copies 2 limit 2 multiplicity 3",
    "particle limit multiplicity 3 copies 2 limit 2",
    "scalar limit limit 2 copies 2",
    "scalar limit copies 2 limit 2",
  )
  expect read_problem("{line}\nscalar T\nlimit 5").limits == [2, 2, 5]
}

test "a limit that's passed in replaces only the problem's" {
  text = "limit 5\nscalar R limit 2\nscalar S limit 7\nscalar T limit 9223372036854775807"
  expect read_problem(text).limits == [2, 5, 5]
  expect read_problem(text, 9).limits == [2, 7, 9]
  expect read_problem(text, 1).limits == [1, 1, 1]
  expect mistake_in("particle a limit 1")?.message
    == "there's no limit: add a line such as `limit 10`"
}

test "a mistake in a particle's limit is reported where it is" {
  keyword = each("particle", "scalar  ")
  (rest, column, message) = each(
    ("", 17, "expected a whole number"),
    (" 0", 18, "expected 1 or more"),
    (" -1", 18, "expected a whole number"),
    (" 1.5", 18, "expected a whole number"),
    (" copies 2", 18, "expected a whole number"),
    (" 9223372036854775808", 18, "expected a number below 2^63"),
    (" 2 limit 2", 20, "`limit` is given twice"),
  )
  expect mistake_in("limit 4\n{keyword} a limit{rest}")
    == Mistake { place: scan.Position { line: 2, column }, message }
}

test "a mistake is reported where it is" {
  (line, column, message) = each(
    ("charge a", 1, "expected `limit`, `particle`, `scalar`, `sum`, `allow` or `forbid`"),
    ("limit 0", 7, "expected 1 or more"),
    ("limit -1", 7, "expected a whole number"),
    ("limit 1e6", 8, "expected the end of the line"),
    ("limit 9223372036854775808", 7, "expected a number below 2^63"),
    ("particle", 9, "expected a particle's name"),
    ("particle a", 10, "there's already a particle named a"),
    ("particle b 3", 12, "expected `multiplicity`, `copies` or `limit`"),
    ("particle b multiplicity 0", 25, "expected 1 or more"),
    ("particle b copies 2 copies 2", 21, "`copies` is given twice"),
    ("particle b multiplicity 2 multiplicity 3", 27, "`multiplicity` is given twice"),
    ("sum fourths", 5, "expected `charges`, `squares` or `cubes`"),
    ("sum cubes a", 11, "expected `:` before the sum's terms"),
    ("sum cubes:", 11, "expected a particle's name"),
    ("sum cubes: a +", 15, "expected a particle's name"),
    ("sum cubes: a a", 14, "expected `+` or `-`"),
    ("sum cubes: a - a", 16, "a is in this sum twice"),
    ("sum cubes: A", 12, "no particle named A is listed above"),
    ("sum cubes: 1/0 a", 14, "expected 1 or more"),
    ("sum cubes: 0.5 a", 12, "expected a whole number"),
  )
  expect mistake_in("particle a\n{line}")
    == Mistake { place: scan.Position { line: 2, column }, message }
}

test "a sum with no terms leaves out the scalars above and below it" {
  problem = read_problem("scalar S copies 2\nparticle a multiplicity 3\nsum cubes\nscalar T", 1)
  expect problem.names == ["S.1", "S.2", "a", "T"]
  expect problem.sums == [sum_of(:cubes, [0, 0, 3, 0])]
}

test "a mistake with a scalar is reported where it is" {
  (line, column, message) = each(
    ("scalar", 7, "expected a particle's name"),
    ("scalar a", 8, "there's already a particle named a"),
    ("scalar H", 8, "there's already a particle named H"),
    ("particle H", 10, "there's already a particle named H"),
    ("scalar S multiplicity 1", 10, "a scalar has no multiplicity"),
    ("scalar S copies 2 multiplicity 2", 19, "a scalar has no multiplicity"),
    ("scalar S copies 2 copies 2", 19, "`copies` is given twice"),
    ("scalar S 3", 10, "expected `copies` or `limit`"),
    ("sum charges: a + H", 18, "H is a scalar, so it can't be in a sum"),
    ("sum cubes: 0 H", 14, "H is a scalar, so it can't be in a sum"),
  )
  expect mistake_in("particle a\nscalar H\n{line}")
    == Mistake { place: scan.Position { line: 3, column }, message }
}

test "a coupling may repeat a name, and doesn't count multiplicity" {
  text = "particle a multiplicity 5\nscalar H\nallow: -1/2 a + H - 2/3 a\nforbid:H"
  expect read_problem(text, 1).couplings == [
    Coupling { rule: :allow, legs: legs_of([(-3, 0), (6, 1), (-4, 0)]) },
    Coupling { rule: :forbid, legs: legs_of([(1, 1)]) },
  ]
}

test "a mistake in a coupling is reported where it is" {
  keyword = each("allow ", "forbid")
  (rest, column, message) = each(
    ("", 7, "expected `:` before the coupling's terms"),
    (" Q", 8, "expected `:` before the coupling's terms"),
    (":", 8, "expected a particle's name"),
    (": Q +", 12, "expected a particle's name"),
    (": Q Q", 11, "expected `+` or `-`"),
    (": Q + H", 13, "no particle named H is listed above"),
    (": Q.3", 10, "a coupling can't name just one copy"),
    (": 1/0 Q", 11, "expected 1 or more"),
  )
  expect mistake_in("particle Q copies 3\n{keyword}{rest}\nscalar H")
    == Mistake { place: scan.Position { line: 2, column }, message }
}

// The floating-point reader says what a number is, so this doesn't depend on the parser's own rule.
test "no number with a signed exponent is read as terms, whatever the particles are" {
  header = "particle Q\nparticle e\nparticle E\nparticle e3\nparticle E3\n"
  lead = each("sum charges: ", "sum cubes:-", "allow: Q + ", "forbid:Q-1/", "allow: 2 / ")
  for length in 1..=5 {
    for code in 0..7.pow(length) {
      weight = List
        .filled_by(length, i => ["0", "3", ".", "e", "E", "+", "-"][code / 7.pow(i) % 7])
        .join("")
      has_inner_sign = weight.find_in(ascii_set("+-")) is some(at) and at > 0
      if weight.to_float() is none or not has_inner_sign { continue }

      mistake = mistake_in("limit 1\n{header}{lead}{weight} Q")
      expect mistake?.place == scan.Position { line: 7, column: lead.size + 1 }
      expect mistake?.message.contains("fraction") == true
    }
  }
}

test "a space, or a missing sign or digit, leaves a term for a particle named e" {
  header = "particle Q\nparticle e\nparticle e3\nparticle x2e\n" + each("sum cubes:", "allow:")
  (close, spaced) = each(
    ("2 e-3Q", "2 e - 3 Q"),
    ("2e -3Q", "2 e - 3 Q"),
    ("2e- 3Q", "2 e - 3 Q"),
    ("2e-Q", "2 e - Q"),
    ("e+3Q", "e + 3 Q"),
    ("2e3", "2 e3"),
    ("2e3-3Q", "2 e3 - 3 Q"),
    ("1/2e+Q", "1/2 e + Q"),
    ("x2e-3Q", "x2e - 3 Q"),
    ("Q+2e#-3", "Q + 2 e"),
  )
  expect read_problem(header + close, 1) == read_problem(header + spaced, 1)
}

// Every character that Unicode assigns, but the line breaks.
fn assigned_characters() -> List<Char> {
  List
    .filled_by(0x110000, code => u32(code))
    .filter_map(code => Char.of(code))
    .filter(c => unicode.category(c) is not (:unassigned | :private_use) and not is_line_break(c))
}

test "any character after a name joins it, ends it, or is refused as part of a name" {
  set_time_limit(120s)
  keyword = each("particle", "scalar  ")
  for c in assigned_characters() {
    text = "limit 1\n{keyword} a{c}"
    label = unicode.category(c).label
    if label[0] is 'L' | 'M' or "0123456789₀₁₂₃₄₅₆₇₈₉_'".contains("{c}") {
      expect read_problem(text).names == ["a{c}"]
    } else if c is ' ' | '\t' | '#' {
      expect read_problem(text).names == ["a"]
    } else {
      mistake = mistake_in(text)
      expect mistake?.place == scan.Position { line: 2, column: 11 }
      expect mistake?.message.contains("name") == true
    }
  }
}

test "a name can't begin with a mark or a subscript" {
  expect mistake_in("particle {each("\u{304}u", "₁")}")?.message == "expected a particle's name"
}

// Pairs of different spellings that Unicode counts as the same name.
fn equivalent_spellings() -> List<(Text, Text)> {
  letters = assigned_characters().filter(c => unicode.is_letter(c)).map(c => "{c}")
  (letters + ["u\u{304}\u{323}", "\u{16b}\u{323}₁"])
    .map(name => (name, unicode.nfd(name)))
    .filter(((name, decomposed)) => name != decomposed)
}

test "equivalent spellings are one name everywhere, and it's kept as it was listed" {
  set_time_limit(120s)
  for (a, b) in equivalent_spellings() {
    for (listed, used) in [(a, b), (b, a)] {
      header = "limit 1\nparticle x\nparticle {listed}\n"
      problem = read_problem(header + "sum cubes: x + 2 {used}\nallow: {used} + {listed}")
      expect problem.names == ["x", listed] and problem.sums == [sum_of(:cubes, [1, 2])]
      expect problem.couplings == [coupling_of(:allow, [1, 1])]
      expect mistake_in(header + "scalar {used}")?.message
        == "there's already a particle named {used}"
      expect mistake_in(header + "sum cubes: {listed} - {used}")?.message
        == "{listed} is in this sum twice"
    }
  }
}

test "names that only look alike are different" {
  names: List<Text> = ["ν₁", "ν1", "ν", "ν\u{304}", "ν\u{305}", "\u{b5}", "\u{3bc}", "ℓ", "l"]
  expect read_problem(names.map(name => "scalar {name}").join("\n"), 1).names == names
}

test "the words that begin lines may be names" {
  text = "particle allow\nparticle forbid\nparticle scalar\nsum cubes: allow + 2 forbid + 3 scalar"
  expect read_problem(text, 1).sums == [sum_of(:cubes, [1, 2, 3])]
  expect read_problem(text + "\nforbid: allow + scalar", 1).couplings
    == [coupling_of(:forbid, [0, 2])]
}

test "a comment runs to a line break, and no other character ends it" {
  for code in 0..0x3000 {
    c = Char.of(u32(code)) else panic("it's below the surrogates")
    is_break = code is 0xa..=0xd | 0x85 | 0x2028 | 0x2029
    expect read_problem("particle a #{c}sum cubes", 1).sums.size == Int(is_break)
  }
}

test "each line break counts as one line" {
  ending = each("\n", "\r\n", "\r", "\u{2028}")
  expect mistake_in("particle a{ending}{ending}limit 0")?.place
    == scan.Position { line: 3, column: 7 }
}

test "a file needs a particle and one limit" {
  expect mistake_in("limit 1")?.message == "there are no particles"
  expect mistake_in("particle a")?.message == "there's no limit: add a line such as `limit 10`"
  expect mistake_in("limit 1\nlimit 1")?.message == "the limit is given twice"
}

test "charges are refused at the first line that there's no room for" {
  text = "particle a copies 2 multiplicity 9\nparticle b\n{each("particle", "scalar")} c copies 3"
  expect read_problem(text, 1, max_charges: 6).width() == 6

  (max_charges, line) = each((1, 1), (2, 2), (3, 3), (5, 3))
  expect mistake_in(text, max_charges) == Mistake {
    place: scan.Position { line, column: 1 },
    message: "there are too many charges for this machine's memory",
  }
}

test "a damaged file is read or refused, and never panics" (position: u16, new_byte: u8?) {
  additions =
    each("", "\nscalar H copies 2\nallow: Q + Q - 1/2 H\nforbid: e2", "\nparticle f limit 3")
  var input = concat([every_feature, additions])
  index = Int(position) % input.size
  if new_byte is some(byte) { input[index] = byte } else { input.truncate(index) }
  _ = mistake_in(input.utf8_lossy())
}

fn mistake_in(text: Str, max_charges: Int = Int.max_value()) -> Mistake? {
  _ = read_problem(text, none, max_charges) catch mistake { return mistake }
  none
}
