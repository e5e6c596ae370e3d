// Lists a draft's gaps, in the same way for every test.
import ./draft { Draft }
import ./review { Review }

// Returns each gap's message after its claim's number, as in "2: The claim is empty."
pub fn messages_in(checked: Review) -> List<Text> {
  var lines = List<Text>()
  for at, found in checked.gaps {
    for gap in found { lines.push("{at + 1}: {gap.problem.message()}") }
  }

  lines
}

pub fn messages(texts: List<Text>) -> List<Text> { messages_in(Review.new(Draft.of(texts))) }
