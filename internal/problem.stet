import ./run { max_name_size }

pub type Problem =
  | not_formatted
  | damaged
  | card_too_small
  | bad_name
  | not_found
  | too_many_files
  | no_room
  | past_end
  | stale

pub Problem is Shown {
  fn text(self) -> Text {
    match self {
      :not_formatted => "the card hasn't been formatted"
      :damaged => "the card's directory is damaged"
      :card_too_small => "the card is too small for its directory and data area"
      :bad_name => "a name has to be 1 to {max_name_size} bytes"
      :not_found => "there's no file of that name"
      :too_many_files => "the card has as many files as it was formatted for"
      :no_room => "there aren't enough consecutive free blocks"
      :past_end => "that would go past the end of the file"
      :stale =>
        "that take has been closed, replaced, trimmed or removed, or the card needs mounting again"
    }
  }
}
