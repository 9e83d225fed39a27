// Why a form won't do what she has asked, and how she's told.
import ./capacity { max_characters, max_lines }
import ./choices { Place, place_name }

pub type Refusal =
  // A typed correction.
  | blank
  | unchanged
  | several_lines
  | across_return
  // A choice of how some lines count.
  | nothing_picked
  | nothing_listed
  | nothing_set
  | no_figure(line: Int, place: Place)
  // A split.
  | no_words(line: Int)
  | one_word(line: Int)
  | too_many_lines
  | too_long

pub fn Refusal.explained(self) -> Text {
  match self {
    :blank => "Type what it should read."
    :unchanged => "That's what it reads already."
    :several_lines => "A correction has to stay on its own line."
    :across_return =>
      "You changed text on both sides of a carriage return, which this field can't show. "
        + "Change one side at a time."
    :nothing_picked => "Pick a kind, a figure or both."
    :nothing_listed => "None of those lines counts or has money on it. Set them one at a time."
    :nothing_set => "That's the page's reading already."
    :no_figure(line, 1) => "Line {line} has no figure, so nothing can be changed."
    :no_figure(line, place) => "Line {line} has no {place_name(place)}, so nothing can be changed."
    :no_words(line) => "Line {line} is blank, so it can't be split."
    :one_word(line) => "Line {line} has only one word, so it can't be split."
    :too_many_lines =>
      "A split would take the text past its limit of {max_lines.with_commas()} lines."
    :too_long =>
      "A split would take the text past its limit of {max_characters.with_commas()} characters."
  }
}
