// Why a call was refused. A number is the offset of the byte where the trouble was found.
pub type Problem =
  // The text breaks the grammar of signatures.
  | bad_signature(Size)
  // The text doesn't begin with `_K`, and isn't a plain name that the call accepts either.
  | not_a_symbol
  // The symbol is damaged or cut short.
  | bad_symbol(Size)
  // The symbol refers to a part that isn't complete at that point.
  | bad_reference(Size)
  // The signature, or the filtered text, is longer than the caller's limit.
  | too_long
  // The width is less than 3, which leaves no room to mark what's folded.
  | too_narrow

Problem is Shown {
  fn text(self) -> Text {
    match self {
      :bad_signature(at) => "not a function's signature, at byte {at}"
      :not_a_symbol => "not a packed symbol"
      :bad_symbol(at) => "damaged symbol, at byte {at}"
      :bad_reference(at) => "reference to a part that isn't complete, at byte {at}"
      :too_long => "the signature is longer than the limit"
      :too_narrow => "the width is less than 3"
    }
  }
}
