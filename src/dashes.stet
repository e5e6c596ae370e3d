// The dashes, and what each can join. A word processor may have put any of them where a hyphen was
// typed, but they aren't all read alike.
//
//                                        two claims   two counts   the halves of a word
//   hyphen, as typed                     yes          yes          yes, as one token
//   printed hyphens                      yes          no           yes
//   en dash                              yes          yes          no
//   em dash, figure dash and minus sign  yes          no           no

// Whether this makes a range of claims, as in "claims 2—4", or of a measurement.
pub fn is_dash(symbol: Str) -> Bool {
  symbol is "-" | "\u{2010}" | "\u{2011}" | "–" | "—" | "\u{2012}" | "\u{2212}"
}

// Whether this makes a range that can count parts, as in "the 2–4 [pins]".
pub fn joins_counts(symbol: Str) -> Bool { symbol is "-" | "–" }

// Whether this looks just like the hyphen of "T-bolt", and so stands for it.
pub fn is_printed_hyphen(char: Char) -> Bool { char is '\u{2010}' | '\u{2011}' }
