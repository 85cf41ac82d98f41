// The town's homes, in order from the ridge. Each has a garden and a roof.

pub table Home | title: Str | crop: Str {
  holly        | "Holly"    | "kale"
  ivy          | "Ivy"      | "leeks"
  moss         | "Moss"     | "turnips"
  rowan        | "Rowan"    | "parsnips"
  sloe         | "Sloe"     | "sprouts"
  yew          | "Yew"      | "cabbages"
}

pub const home_count = 6
