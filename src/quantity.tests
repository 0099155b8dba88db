test "any name and any unit are read back, in each way of writing them" {
  name = each("c", "c(HCl)", "[H₂O₂]", "Fe (III)", "1 / T", "1000 / T", "V∞ − V", "ln(c / M)")
  (written, unit) = each(
    ("s", "s"),
    ("1/K", "1/K"),
    ("mol dm⁻³", "mol dm⁻³"),
    ("mol / L", "mol/L"),
    ("L/(mol s)", "L/(mol s)"),
    ("J / (g K)", "J/(g K)"),
    ("(mol/L)/(g/L)", "(mol/L)/(g/L)"),
  )
  heading = each("{name} ({written})", "{name} / {written}", "{name} / ({written})")
  expect Quantity.parse(heading, "y") == Quantity { name, unit }
}

test "a last bracket with just aq or ± in it is part of the name" {
  note = each("(aq)", "(±)", "( aq )")
  name = each("HCl {note}", "HCl{note}", "Fe (III) {note}", "c / {note}")
  expect Quantity.parse(name, "y") == Quantity { name }
  expect Quantity.parse("HCl {note} (M)", "y") == Quantity { name: "HCl {note}", unit: "M" }
  expect Quantity.parse("HCl / M {note}", "y") == Quantity { name: "HCl {note}", unit: "M" }
  expect Quantity.parse("u (± M)", "y").unit == "± M"
}

test "any text is a heading, and one with no unit is kept whole" (pieces: List<Piece>) {
  heading = pieces.map(piece => copy piece.text).join("")
  quantity = Quantity.parse(heading, "")
  expect if quantity.unit is none {
    quantity.name == heading
  } else {
    heading.starts_with(quantity.name)
  }
}

table Piece | text: Str {
  open      | "("
  close     | ")"
  slash     | " / "
  space     | " "
  one       | "1"
  letter    | "µ"
}
