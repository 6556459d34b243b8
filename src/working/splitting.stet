// The steps that lead from a fraction in lowest terms to its pieces.
part of working

// One coefficient of one piece's numerator.
data Unknown {
  name: Text,
  value: Ratio,
  multiplier: Poly,  // This is what it's multiplied by once the denominators are cleared.
}

fn Working.split(edit self, fraction: Fraction, parts: Decomposition) {
  if parts.proper.top.is_zero() { return }
  @divide(fraction, parts)
  @factor(fraction.bottom, parts)

  fractions = parts.pieces().filter(piece => not piece.factors.is_empty())
  if fractions.has(parts.proper) { return }  // It's a single piece already.
  unknowns = @set_up(parts.proper, fractions)
  @find_numerators(parts.proper, unknowns)

  @step("Write out the pieces, which add back to the fraction exactly")
  @line(@notation.fraction(fraction))
  @line("= {sum(parts.pieces().map(piece => @notation.piece(piece)))}")
}

fn Working.divide(edit self, fraction: Fraction, parts: Decomposition) {
  if parts.whole.is_zero() { return }
  left_over = fraction.add(Fraction.of(parts.whole).neg())
  @step("Divide out the whole part")
  quotient = sum([@notation.ratio_poly(parts.whole), @notation.fraction(left_over)])
  @line("{@notation.fraction(fraction)} = {quotient}")
}

fn Working.factor(edit self, denominator: Poly, parts: Decomposition) {
  factors = parts.proper.factors

  // There's nothing to show for a linear denominator, or for one such as 5x^2.
  is_one_term = factors is [only] and only.base == Poly.x()
  if denominator.degree() == 1 or is_one_term { return }

  @step("Factor the denominator")
  factored = multiple(Ratio.whole(denominator.content()), @notation.factors(factors))
  if factors[0].base != denominator { @line("{@notation.poly(denominator)} = {factored}") }
  for factor in factors {
    base = @notation.poly(factor.base)
    if factor.base.degree() == 2 {
      discriminant = factor.base.discriminant()
      reason = if discriminant.sign() < 0 { "has no real roots" } else { "has irrational roots" }
      @line("{base} {reason} (its discriminant is {discriminant}), so it's kept whole.")
    } else if factor.base.degree() > 2 {
      @line(
        "{base} can't be split: it has no linear or quadratic factor with rational coefficients."
      )
    }
  }
}

// Writes the pieces with letters for their numerators.
fn Working.set_up(edit self, proper: Piece, pieces: [Piece]) -> List<Unknown> {
  names = unknown_names(pieces.sum(piece => unknown_count(piece)))
  @letters.extend(names)
  var unknowns = List<Unknown>(), forms = List<Text>(), cleared = List<Text>()
  for piece in pieces {
    others = factors_beside(piece, proper)
    multiplier = product(others).scale(proper.top.bottom)
    var terms = List<Text>()
    for power in reverse 0..unknown_count(piece) {
      name = names[unknowns.size]
      terms.push(name + raised(@notation.variable, power))
      unknowns.push(Unknown {
        name,
        value: piece.top.coefficient(power),
        multiplier: Poly.power_of_x(power).mul(multiplier),
      })
    }

    top = grouped(sum(terms))
    forms.push("{top}/{@notation.denominator(one, piece.factors)}")
    cleared.push(multiple(Ratio.whole(proper.top.bottom), top + @notation.factors(others)))
  }

  @step("Give each power of each factor a fraction")
  @line("{@notation.piece(proper)} = {sum(forms)}")
  @line("Multiply through by the denominator:")
  @line("{@notation.poly(proper.top.top)} = {sum(cleared)}", 2)
  unknowns
}

// A numerator's degree is one less than that of a simple base, or of a whole unsplit denominator.
fn unknown_count(piece: Piece) -> Int {
  if piece.factors is [factor] and factor.base.degree() <= 2 { return factor.base.degree() }
  piece.factors.sum(factor => factor.base.degree() * factor.power)
}

// I and K aren't among the letters, so they're free for the antiderivative and its constant.
fn unknown_names(count: Int) -> List<Text> {
  letters = "ABCDEFGHJLMNPQRSTUVW".char_list()
  List.filled_by(count, at => if count <= letters.size { "{letters[at]}" } else { "A_{at + 1}" })
}

// Returns the factors of the proper fraction's denominator that the piece's leaves over.
fn factors_beside(piece: Piece, proper: Piece) -> List<Factor> {
  var others = copy proper.factors
  for edit other in others {
    if piece.factors.first_where(own => own.base == other.base) is some(own) {
      other.power -= own.power
    }
  }

  others.filter(other => other.power > 0)
}

fn Working.find_numerators(edit self, proper: Piece, unknowns: [Unknown]) {
  @step("Solve for the numerators")
  x = copy @notation.variable
  top = proper.top.top

  // At the root of a linear factor, every term but one vanishes.
  var found = Set<Text>()
  for factor in proper.factors {
    if factor.base.degree() != 1 { continue }
    root = factor.base.root()
    unknown = unknowns.first_where(each => not each.multiplier.value_at(root).is_zero())
      else panic("the fraction over the factor's highest power doesn't vanish")
    equation = "{top.value_at(root)} = {multiple(unknown.multiplier.value_at(root), unknown.name)}"
    @line("Put {x} = {root}: {equation}, so {unknown.name} = {unknown.value}.")
    found.add(unknown.name)
  }

  rest = unknowns.filter(unknown => not found.has(unknown.name))
  if rest.is_empty() { return }
  @line("Match the coefficients of each power of {x}:")
  width = "{x}^{unknowns.size}:".size
  for power in reverse 0..unknowns.size {
    label = if power == 0 { "1:" } else { "{raised(x, power)}:" }
    terms =
      unknowns.map(each => multiple(Ratio.whole(each.multiplier.coefficient(power)), each.name))
    @line("{label.pad_end(width)} {top.coefficient(power)} = {sum(terms)}", 2)
  }

  @line("These give {rest.map(unknown => "{unknown.name} = {unknown.value}").join(", ")}.")
}
