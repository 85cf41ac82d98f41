// Why a command was refused. A refused command changes nothing.
import ./lenses { Lens }
import ./names { max_name_size, Name }

pub type Refusal =
  | unknown_command
  | usage(Text)
  | bad_name
  | bad_lens
  | out_of_range(what: Text, low: Int, high: Int)
  | name_taken
  | town_full
  | already_signed_in
  | not_signed_in
  | wrong_key
  | unprintable
  | not_mounted
  | kept_by(Name)
  | hands_full(limit: Int)
  | would_touch(Lens)
  | tied(ticks_left: Int)
  | nothing_to_undo
  | too_fast

pub fn Refusal.message(self) -> Text {
  match self {
    :unknown_command => "That isn't a command. Type help for the list."
    :usage(form) => "Type it like this: {form}"
    :bad_name => "A name is 1 to {max_name_size} letters and digits."
    :bad_lens => "A lens is a letter from A to L. Type lenses for the list."
    :out_of_range(what, low, high) => "A {what} is a whole number from {low} to {high}."
    :name_taken => "That name is taken."
    :town_full => "The town has no room for another neighbor."
    :already_signed_in => "You're already signed in."
    :not_signed_in => "First join NAME, or login NAME KEY."
    :unprintable => "That has a character that can't be shown."
    :wrong_key => "That name and key don't match."
    :not_mounted => "That lens is still on the heap. Mount it first."
    :kept_by(keeper) => "That lens is kept by {keeper}. Ask them with say."
    :hands_full(limit) => "You already keep {limit} lenses. Unmount one first."
    :would_touch(other) => "It would knock against lens {other.letter()}."
    :tied(ticks) => "That hood is tied on for {ticks.with_noun("more tick", "more ticks")}."
    :nothing_to_undo => "You have nothing to undo."
    :too_fast => "That's too much at once. Wait a little, and try again."
  }
}
