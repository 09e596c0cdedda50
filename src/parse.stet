// Reads a problem file. README.md describes the format.
import scan { Scanner }
import unicode
import ./coupling { Rule }
import ./problem { Particle, Positive, Power, Problem }
import ./written { WrittenTerm, WrittenCoupling, WrittenSum }

// What's wrong with a file. There's no place if something is missing from the whole of it.
pub data Mistake { place: scan.Position?, message: Text }

// What the lines so far have said, and how many more charges there's room for.
type Draft {
  room: Int,
  limit: Positive? = none,
  particles: List<Particle> = [],
  sums: List<WrittenSum> = [],
  couplings: List<WrittenCoupling> = [],
}

const digits = ascii_set("0123456789")
const digits_or_point = ascii_set("0123456789.")

// `limit`, if there is one, takes the place of the file's. Each copy counts toward `max_charges`.
pub fn read_problem(
  text: Str,
  limit: Positive? = none,
  max_charges: Int = Int.max_value(),
) -> Problem {
  var draft = Draft { room: max_charges }
  for index, line in lines(text.trim_prefix("\u{feff}")) {
    draft.read_line(line) catch e {
      fail Mistake {
        place: scan.Position { line: index + 1, column: e.column },
        message: e.message,
      }
    }
  }

  if draft.particles.is_empty() { fail missing("there are no particles") }
  chosen =
    limit else draft.limit else fail missing("there's no limit: add a line such as `limit 10`")
  written.to_problem(draft.particles, draft.sums, draft.couplings, chosen)
}

// Splits at each of Unicode's line breaks, so that a comment can't hide what's shown below it.
fn lines(text: Str) -> List<Str> {
  text.lines().flat_map(line => unicode.split_where(line, is_line_break))
}

fn is_line_break(c: Char) -> Bool {
  c is '\n' | '\r' | '\u{b}' | '\u{c}' | '\u{85}' | '\u{2028}' | '\u{2029}'
}

fn missing(message: Str) -> Mistake { Mistake { place: none, message } }

fn Draft.read_line(edit self, line: Str) {
  var scanner = scan.new(line, scan.Comments { line: "#" })
  if scanner.skip_to_token() is none { return }

  start = scanner.offset()
  keyword = read_word(edit scanner)
  match keyword {
    "limit" if @limit is not none => fail scanner.error_at(start, "the limit is given twice")
    "limit" => @limit = read_positive(edit scanner)
    "particle" | "scalar" => {
      particle = read_particle(edit scanner, @particles, is_scalar: keyword == "scalar")
      if particle.copies > @room {
        fail scanner.error_at(start, "there are too many charges for this machine's memory")
      }

      @room -= particle.copies
      @particles.push(particle)
    }
    "sum" => @sums.push(read_sum(edit scanner, @particles))
    "allow" => @couplings.push(read_coupling(edit scanner, @particles, :allow))
    "forbid" => @couplings.push(read_coupling(edit scanner, @particles, :forbid))
    else => fail scanner.error_at(
      start,
      "expected `limit`, `particle`, `scalar`, `sum`, `allow` or `forbid`",
    )
  }

  if scanner.skip_to_token() is not none { fail scanner.error("expected the end of the line") }
}

// NAME [multiplicity N] [copies N] [limit N], with the last three in any order. A scalar has no
// multiplicity.
fn read_particle(edit scanner: Scanner, earlier: [Particle], is_scalar: Bool) -> Particle {
  name_start = token_start(edit scanner)
  name = read_name(edit scanner)
  if scanner.peek() is some(next) and next is not (' ' | '\t' | '#') {
    fail scanner.error("a name can't contain {described(next)}")
  }

  if find_particle(earlier, name) is not none {
    fail scanner.error_at(name_start, "there's already a particle named {name}")
  }

  var multiplicity: Positive? = none, copies: Positive? = none, limit: Positive? = none
  while scanner.skip_to_token() is not none {
    start = scanner.offset()
    word = read_word(edit scanner)
    match word {
      "multiplicity" if is_scalar => fail scanner.error_at(start, "a scalar has no multiplicity")
      "multiplicity" if multiplicity is none => multiplicity = read_positive(edit scanner)
      "copies" if copies is none => copies = read_positive(edit scanner)
      "limit" if limit is none => limit = read_positive(edit scanner)
      "multiplicity" | "copies" | "limit" => fail scanner.error_at(start, "`{word}` is given twice")
      _ if is_scalar => fail scanner.error_at(start, "expected `copies` or `limit`")
      else => fail scanner.error_at(start, "expected `multiplicity`, `copies` or `limit`")
    }
  }

  Particle { name, multiplicity: multiplicity else 1, copies: copies else 1, is_scalar, limit }
}

// POWER [: TERM + TERM - TERM ...]
fn read_sum(edit scanner: Scanner, particles: [Particle]) -> WrittenSum {
  start = token_start(edit scanner)
  power = Power.from_name(read_word(edit scanner))
    else fail scanner.error_at(start, "expected `charges`, `squares` or `cubes`")
  if scanner.skip_to_token() is none { return WrittenSum { power, terms: none } }
  if not scanner.eat_token(":") { fail scanner.error("expected `:` before the sum's terms") }

  var terms = List<WrittenTerm>()
  while terms.is_empty() or scanner.skip_to_token() is not none {
    (term, name_start) = read_term(edit scanner, particles, is_first: terms.is_empty())
    particle = particles[term.particle]
    if particle.is_scalar {
      fail scanner.error_at(name_start, "{particle.name} is a scalar, so it can't be in a sum")
    }

    if terms.any(earlier => earlier.particle == term.particle) {
      fail scanner.error_at(name_start, "{particle.name} is in this sum twice")
    }

    terms.push(term)
  }

  WrittenSum { power, terms }
}

// : TERM + TERM - TERM ...
fn read_coupling(edit scanner: Scanner, particles: [Particle], rule: Rule) -> WrittenCoupling {
  if not scanner.eat_token(":") {
    fail scanner.error("expected `:` before the coupling's terms")
  }

  var terms = List<WrittenTerm>()
  while terms.is_empty() or scanner.skip_to_token() is not none {
    (term, _) = read_term(edit scanner, particles, is_first: terms.is_empty())
    if scanner.peek() == '.' { fail scanner.error("a coupling can't name just one copy") }
    terms.push(term)
  }

  WrittenCoupling { rule, terms }
}

// SIGN [N [/ N]] NAME. A first term needs no sign. This also returns where the name starts.
fn read_term(edit scanner: Scanner, particles: [Particle], is_first: Bool) -> (WrittenTerm, Size) {
  is_negative = scanner.eat_token("-")
  has_sign = is_negative or scanner.eat_token("+")
  if not has_sign and not is_first { fail scanner.error("expected `+` or `-`") }

  refuse_exponent(scanner)
  has_weight = scanner.skip_to_token() is some('0'..='9')
  magnitude = if has_weight { read_number(edit scanner) } else { 1 }
  var denominator: Positive = 1
  if has_weight and scanner.eat_token("/") {
    refuse_exponent(scanner)
    denominator = read_positive(edit scanner)
  }

  start = token_start(edit scanner)
  name = read_name(edit scanner)
  particle = find_particle(particles, name)
    else fail scanner.error_at(start, "no particle named {name} is listed above")
  numerator = if is_negative { -magnitude } else { magnitude }
  (WrittenTerm { particle, numerator, denominator }, start)
}

// Fails if a number such as 2e-3 or 1.5E+3 is next. With a particle named e, the first would
// otherwise be read as the terms 2 e and -3.
fn refuse_exponent(scanner: Scanner) {
  var ahead = copy scanner
  start = token_start(edit ahead)
  has_number = ahead.eat_while(digits_or_point).find_in(digits) is not none
  has_mark = has_number and (ahead.eat("e") or ahead.eat("E"))
  if has_mark and (ahead.eat("+") or ahead.eat("-")) and ahead.peek() is some('0'..='9') {
    fail scanner.error_at(
      start,
      "write the weight as a fraction or a whole number, not in scientific notation",
    )
  }
}

fn read_name(edit scanner: Scanner) -> Text {
  start = token_start(edit scanner)
  if not (scanner.peek() is some(first) and unicode.is_letter(first)) {
    fail scanner.error_at(start, "expected a particle's name")
  }

  scanner.eat_chars_while(c => is_in_word(c) or c is '₀'..='₉' or is_mark(c))
}

// Spellings that are canonically equivalent, such as ū and u with a combining bar, are one name.
fn find_particle(particles: [Particle], name: Str) -> Int? {
  composed = unicode.nfc(name)
  particles.find_where(particle => unicode.nfc(particle.name) == composed)
}

fn read_word(edit scanner: Scanner) -> Text { scanner.eat_chars_while(is_in_word) }

fn is_in_word(c: Char) -> Bool { unicode.is_letter(c) or c is '0'..='9' | '_' | '\'' }

fn is_mark(c: Char) -> Bool {
  unicode.category(c) is :nonspacing_mark | :spacing_mark | :enclosing_mark
}

// The code is given too, since the character may be invisible, or look like one that's allowed.
fn described(c: Char) -> Text {
  code = "U+{Int(c).hex(4).upper_ascii()}"
  if unicode.is_printable(c) { "`{c}` ({code})" } else { code }
}

fn read_positive(edit scanner: Scanner) -> Positive {
  start = token_start(edit scanner)
  Positive.of(read_number(edit scanner)) else fail scanner.error_at(start, "expected 1 or more")
}

fn read_number(edit scanner: Scanner) -> Int {
  start = token_start(edit scanner)
  numeral = scanner.eat_while(digits)
  if numeral.is_empty() or scanner.eat(".") {
    fail scanner.error_at(start, "expected a whole number")
  }

  numeral.to_int() else fail scanner.error_at(start, "expected a number below 2^63")
}

fn token_start(edit scanner: Scanner) -> Size {
  _ = scanner.skip_to_token()
  scanner.offset()
}
