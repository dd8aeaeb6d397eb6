// Why a call was refused. A number is the offset of the byte where the trouble was found.
pub type Problem =
  // The text breaks the grammar of signatures.
  | bad_signature(Size)

Problem is Shown {
  fn text(self) -> Text {
    match self {
      :bad_signature(at) => "not a function's signature, at byte {at}"
    }
  }
}
