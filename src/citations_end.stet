// Works out where a citation ends, since its numbers can run on into a quantity, as in "of claim 1,
// 2 to 5 mm thick". `run` is all of those numbers, and `after` is the tokens that follow them.
part of citations

// Returns the position in `run` at which a quantity most likely starts, if any does.
fn quantity_start(run: [Cited], after: [Token], is_plural: Bool) -> Size? {
  first = try run.find_last_where(each => each.is_named or each.joiner is not :range | :slash)
  last = run.size - 1
  can_end = is_complete(run[..first], is_plural)
  match (run[first].joiner, sequel_of(after)) {
    (:comma, :counted) => first
    (:addition, :counted) | (:comma, :countable) if can_end => first
    (_, :counted) if first < last and is_complete(run[..last], is_plural) => if run[last].joiner
        is :range {
      last
    } else {
      none
    }
    else => none
  }
}

// Whether a citation could end after these numbers, which "claims 1, 2" couldn't.
fn is_complete(cited: [Cited], is_plural: Bool) -> Bool {
  not is_plural or cited.count(each => each.joiner is not :comma) >= 2
}

// Whether the number before these tokens is a quantity: surely, perhaps, or not.
type Sequel = counted | countable | uncounted

fn sequel_of(after: [Token]) -> Sequel {
  next = after.first() else return :uncounted
  match next.kind {
    :mark => :counted
    _ if units.has(next.text) => :counted
    :number => :countable
    :word if can_be_counted(next.text, word_at(after, 1)) => :countable
    else => :uncounted
  }
}

const units: List<Text> = [
  "mm",
  "cm",
  "inch",
  "inches",
  "degrees",
  "percent",
  "nm",
  "psi",
  "%",
  "°",
  "\"",
  "'",
  "\u{2019}",
  "\u{201d}",
  "\u{2032}",
  "\u{2033}",
]

table can_be_counted(word: Str, next: Str) -> Bool {
  "or"                                    | "more" or "fewer" or "less" => true
  "or" or "and" or "with"                 | _                           => false
  "wherein" or "where" or "whereby" or "which" | _                      => false
  "comprising" or "having" or "including" | _                           => false
  "characterized" or "characterised"      | _                           => false
  "further"                               | "comprising" or "having" or "including" or "the" => false
  "in"                                    | "which"                     => false
  _                                       | _                           => true
}
