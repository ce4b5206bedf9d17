// What a vent can be. A character is a variety of one kind, and has its own names. judging.stet
// decides which a vent has, naming.stet spells its name, and captions.stet writes its caption.

pub table Kind | label: Str {
  unknown      | "Being watched"
  geyser       | "Geyser"
  spouter      | "Perpetual spouter"
  steam_vent   | "Steam vent"
  pool         | "Quiet pool"
  hole         | "Dry hole"
}

pub table Character | kind: Kind  | noun: Str | epithets: [Str; 3] {
  unknown           | :unknown    | "Vent"    | ["New", "Nameless", "Untried"]
  young_geyser      | :geyser     | "Geyser"  | ["Surprise", "Newborn", "Upstart"]
  giant_geyser      | :geyser     | "Geyser"  | ["Giant", "Monarch", "Colossus"]
  quick_geyser      | :geyser     | "Geyser"  | ["Hiccup", "Chatterbox", "Eager"]
  steady_geyser     | :geyser     | "Geyser"  | ["Clockwork", "Faithful", "Metronome"]
  fitful_geyser     | :geyser     | "Geyser"  | ["Fitful", "Caprice", "Moody"]
  spouter           | :spouter    | "Spouter" | ["Tireless", "Endless", "Restless"]
  loud_steam        | :steam_vent | "Vent"    | ["Roaring", "Dragon", "Growler"]
  soft_steam        | :steam_vent | "Vent"    | ["Whisper", "Sighing", "Kettle"]
  hot_pool          | :pool       | "Pool"    | ["Sapphire", "Simmering", "Cauldron"]
  warm_pool         | :pool       | "Pool"    | ["Emerald", "Drowsy", "Gentle"]
  cold_pool         | :pool       | "Pool"    | ["Shiver", "Mirror", "Snowmelt"]
  ebbing_pool       | :pool       | "Pool"    | ["Ebbing", "Tidal", "Breathing"]
  hole              | :hole       | "Hole"    | ["Thirsty", "Echo", "Dusty"]
}
