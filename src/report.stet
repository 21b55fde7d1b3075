// Describes a pattern in words.
import ./piece { Piece, is_sound }

pub fn status(made: Piece) -> Text {
  claim result.starts_with("ready to cut") == is_sound(made.part, made.flat, made.limit)

  match made.verdict {
    :ready => "ready to cut, {percent(made.worst_strain())} strain"
    :flips => "NOT READY, it folds over when flat"
    :overlaps(_, _) => "NOT READY, it overlaps itself when flat"
    :stretches => "NOT READY, {percent(made.worst_strain())} strain is over the limit"
  }
}

pub fn percent(share: F64) -> Text { "{(100 * share).round_to(2)}%" }
