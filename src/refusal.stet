// Why a command was refused. A refused command changes nothing.
import ./names { max_name_size }

pub type Refusal =
  | unknown_command
  | usage(Text)
  | bad_name
  | name_taken
  | town_full
  | already_signed_in
  | not_signed_in
  | wrong_key
  | unprintable
  | too_fast

pub fn Refusal.message(self) -> Text {
  match self {
    :unknown_command => "That isn't a command. Type help for the list."
    :usage(form) => "Type it like this: {form}"
    :bad_name => "A name is 1 to {max_name_size} letters and digits."
    :name_taken => "That name is taken."
    :town_full => "The town has no room for another neighbor."
    :already_signed_in => "You're already signed in."
    :not_signed_in => "First join NAME, or login NAME KEY."
    :unprintable => "That has a character that can't be shown."
    :wrong_key => "That name and key don't match."
    :too_fast => "That's too much at once. Wait a little, and try again."
  }
}
