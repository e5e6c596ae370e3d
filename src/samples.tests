// Sample claims and drafts, for the tests to share.

pub const clamp: List<Text> = [
  "A [clamp] comprising a [frame] and a [fixed jaw] on the [frame].",
  "The [clamp] of claim 1, with a [spring].",
  "The [clamp] of claim 1, with a [movable jaw].",
  "The [clamp] of claim 2 or 3, wherein the [spring] presses the [jaw].",
]

pub const clamp_and_vise: List<Text> = [
  "A [clamp] with a [jaw].",
  "The [clamp] of claim 1, with a [pin].",
  "A [vise] with a [jaw].",
]

pub const clamp_and_spring: List<Text> = [
  "A [clamp] with a [base].",
  "The [clamp] of claim 1, with a [spring].",
]

pub const clamps: List<Text> = clamp_and_spring
  + ["The [clamp] of claim 2, with a [pad].", "The [clamp] of claim 1, with a [pin]."]

pub const on_any = "The [clamp] of any preceding claim, wherein the [base] is steel."

pub const method =
  "A [method] comprising the [-steps] of drilling a [-hole] and tapping the [hole]."

pub const half_marked =
  "A [clamp] comprising a [base], wherein the swivel pad is brass and said two pins are steel."

pub const unmarked: List<Text> = [
  "A clamp comprising a fixed jaw extending from a base, and a plurality of teeth on the fixed jaw.",
  "The clamp of claim 1, wherein the swivel pad is brass.",
]

pub const kit =
  "A [kit] comprising a clamp of claim 1 and a vise of claim 3, wherein the [jaw] is steel."

pub const combines =
  "It combines or limits its parents, but they were checked only as alternatives. Check it by hand."
