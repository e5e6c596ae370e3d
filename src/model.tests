// A model of a draft that lists every chain, straight from the spec's words. It writes a draft's
// text and never reads it, so it shares nothing with the code that it checks.
import ./gaps { Part }

pub table Noun | label: Str {
  jaw          | "jaw"
  fixed        | "fixed jaw"
  movable      | "movable jaw"
  vee          | "V-jaw"
  pin          | "pin"
}

fn could_mean(reference: Noun, part: Noun) -> Bool {
  reference == part or (reference is :jaw and part is :fixed | :movable | :vee)
}

pub data Said { noun: Noun, is_new: Bool }

// Each claim may build on any of those before it, and `ranks` shuffles the draft afterward.
pub data Plan { sketches: [Sketch; 8], ranks: [u8; 8] }
pub data Sketch { builds_on: [Bool; 7], said: List<Said> }

pub data Claim { parents: List<Int>, said: List<Said> }
pub data Model { claims: List<Claim> }

pub fn Model.of(plan: Plan) -> Model {
  order = List.filled_by(8, at => at).sorted_by(at => plan.ranks[at])
  claims = order.map(at => {
    Sketch { builds_on, said } = plan.sketches[at]
    numbers = List.filled_by(8, i => i + 1)
    Claim { parents: numbers.filter(n => order[n - 1] < at and builds_on[order[n - 1]]), said }
  })

  Model { claims }
}

pub fn Model.texts(self) -> List<Text> { @claims.map(each => each.text()) }

pub fn Claim.text(self) -> Text { "{@text_before(@said.size)}." }

// Returns the claim's text as far as the end of its first `position` marks.
pub fn Claim.text_before(self, position: Size) -> Text {
  opening = if @parents.is_empty() { "" } else { " of claim " }
  said = @said[..position].map(e => ", {if e.is_new { "a" } else { "the" }} [{e.noun.label}]")
  "Device{opening}{@parents.map(parent => "{parent}").join(" or ")}{said.join("")}"
}

// Each chain starts at an independent claim, and ends with this one.
pub fn Model.chains(self, number: Int) -> List<List<Int>> {
  var all = List<List<Int>>()
  for parent in @claims[number - 1].parents {
    for chain in @chains(parent) { all.push(chain + [number]) }
  }

  if all.is_empty() { [[number]] } else { all }
}

// Returns what these claims introduce, counting only the first `position` marks of the last one.
// With a `reference`, it's just the parts that it could mean.
pub fn Model.parts(self, numbers: [Int], position: Size, reference: Noun? = none) -> List<Part> {
  var found = List<Part>()
  for step, number in numbers {
    for at, said in @claims[number - 1].said {
      if not said.is_new or (step == numbers.size - 1 and at >= position) { continue }
      if could_mean(reference else said.noun, said.noun) {
        found.push(Part { label: said.noun.label, number })
      }
    }
  }

  found
}

// Returns how many parts "the [noun]" could mean at that position, for each chain.
pub fn Model.counts(self, number: Int, position: Size, noun: Noun) -> List<Int> {
  @chains(number).map(chain => @parts(chain, position, noun).size)
}

// Returns every claim that's on a chain before this one, in order of number.
pub fn Model.ancestors(self, number: Int) -> List<Int> {
  on_a_chain = Set.of(@chains(number).flat_map(chain => chain))
  on_a_chain.keys().filter(other => other != number).sorted()
}
